# Notes

## Rules that must always hold
1. No particle appears or vanishes. For each charge, trapped, combined and lost add up to the
   starting count.
2. A cloud crosses a hill only when its energy is enough, by the model that the screen explains.
3. Particles combine only in the center, one positive with one negative.
4. Every level comes with a stored solution that solves it, and that I could type in myself.
5. I'm told that a level is solved exactly when my table meets its goal.
6. I never lose my table by accident. Every edit can be undone. Copying, and looking at a stored
   solution, a record or another level, never change a table, its history or a record.
7. The game ends with my work in the folder, so that every table, undo, redo, record and star comes
   back as I left it, or else it tells me that it wasn't saved. The exception is a kill, which never
   breaks the save. It loses at most the last second and what a slow disk hasn't finished, unless
   the save was removed or changed since the game last looked. Then it loses all of the work. Being
   stopped 25 seconds after a signal counts as a kill.
8. The game never overwrites a save that it finds isn't its own. Its own bytes are whichever it
   loaded or wrote last, even in a save that failed.
9. Every star is backed by a record that I can look at and that earns it, and a record is only
   replaced by a better one.
10. Every table, typed, pasted into, brought back or loaded, keeps to its level's wiring and to -4
    to +4 volts.
11. A step that `p` adds has exactly the voltages that were copied, and the other steps keep theirs.

## Other rules that a player would notice
The game's `?` page (src/screen/rules.stet) gives the model, and README.md gives the keys and how
saving works. These are the rest.

**Levels and records**
- A run is scored at the first step that meets the goal. Later steps are shown, but don't count.
  Spare particles have to stay trapped until then.
- A run that never meets the goal is told its first fault: a spill, or too many pairs. That's more
  than the goal asks for, or so many that too few particles are left to gather. A step that has both
  faults counts as a spill.
- A cloud that could leave by either end is shown leaving by the left.
- Every level is open from the start. A stored solution earns nothing until you type it in, and a
  level whose two solutions are the same shows one.
- A level's two records are taken from your own table whenever it solves the level, and cut after
  the solving step. One is for fewest steps, with ties going to less heating, and one for least
  heating, with ties going to fewer steps. A tie on both keeps the older one. Best scores and stars
  are what the records score.

**Keys**
- A table may have any number of steps. Editing one leaves the later ones as they are, and Enter's
  new step copies the one above it.
- Undo and redo move the cursor to the step that they change. A new edit forgets what redo had.
- `y` copies the voltages as they are at that moment, and can copy the start. `p` is one edit, and
  moves the cursor down to the new step, on the same ring.
- Enter on a record is one edit, and puts the cursor on step 1. If the record is already your table,
  the history and the cursor are untouched.
- `b` from a stored solution goes to the first record, and `s` from a record to the quick solution.
- In a stored solution, `y`, `p` and Enter do nothing and say nothing, and so does `p` in a record.
  With nothing copied `p` only says so, as `b` does with no record.
- The status line says which row `y` copied until the next key, whatever that is. It says why a key
  was refused until the next key that goes to the level's page. `?`, `q`, the key that closes what
  they open, a key with a modifier and a key on too small a terminal don't go there.
- While the terminal is too small for the game, the only keys that work are those for quitting.
- `=` and `_` work as `+` and `-`, and Delete and Backspace as `x`. Ctrl-H is Backspace, on every
  page.

**Saving**
- The game starts on the list. Cursors and the flip aren't saved. A game that has never had a save,
  and has nothing to keep, writes none.
- A save is damaged if its bytes have changed, if any table in it or in its history couldn't have
  been typed on its level, or if typing in its two records wouldn't make them the records.
- A save is given up after 10 s, and has then failed, unless it's in a call that can't be cut short.
  A failed save is tried again after each key and on quitting, and doesn't affect the exit code.
- If the folder is removed or replaced during play, the next save makes it and claims it again. That
  save fails if another game is using the new folder. One that has another save isn't claimed.
- A link, a folder or a file that can't be read in the save's place is left alone, and the save
  fails.
- `q` asks only about edits and records, and choosing a level is neither. Once the save has been
  found gone or changed, or couldn't be looked at, it asks about loaded ones too, until a save
  succeeds.
