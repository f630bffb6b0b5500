# Notes

## Open questions about the spec
- **Is the save that was loaded still the game's own, once the game has written a newer one?** Its
  own bytes are "those that it loaded or last wrote". That's taken to mean whichever came last, so
  a backup from before the game that's put back during play is left alone, like any other save.
- **Does it count as a kill, when a stalled disk outlasts a signal?** After SIGTERM or a closed
  terminal the game has 25 s to end, and is then stopped as if killed. Standard error says "the
  grace period after a signal ran out", and not "Not saved". With no limit, rule 12 would hold there
  too, but SIGTERM could never end a game whose terminal has stopped taking output. So it stays.

## Rules that must always hold
1. No particle appears or vanishes. For each charge, trapped, combined and lost add up to the
   starting count.
2. A cloud crosses a hill only when its energy is enough, by the model that the screen explains.
3. Particles combine only in the center, one positive with one negative.
4. Every level comes with a stored sequence that solves it, and that I could type in myself.
5. I'm told that a level is solved exactly when my table meets its goal.
6. I never lose my table by accident: every edit can be undone, and looking at a stored sequence,
   at a record or another level leaves it alone.
7. When I come back, every table, undo, redo, record and star is as I left it, unless I was told
   that it wasn't saved. Killing the game loses at most the last second and what a slow disk hasn't
   finished, and never breaks the save.
8. Every star is backed by a record that I can look at and that earns it, and a record is only
   replaced by a better one.
9. Every table, typed, pasted into, brought back or loaded, keeps to its level's wiring and to -4 to
   +4 volts.
10. A step that `p` adds has exactly the voltages that were copied, and the other steps keep theirs.
11. Copying never changes a table, its history or a record.
12. Unless it's killed, the game ends with my work in the folder, or tells me that it wasn't saved.
13. The game never overwrites a save that it finds isn't its own.

## Other rules that a player would notice
The game's `?` page (src/screen/rules.stet) gives the model. Besides that:
- A goal's amount is exact, and losing any particle spoils the run. Spare ones have to stay trapped.
- A run is scored at the first step that meets the goal. Later steps are shown, but don't count.
- A run that never meets the goal is told its first fault: a spill, or too many pairs. That's more
  than the goal asks for, or so many that too few particles are left to gather. A step that has both
  faults counts as a spill.
- A ring goes from -4 to +4 volts. A table may have any number of steps.
- Editing a step leaves the later ones as they are, and Enter's new step copies the one above it.
- `y` copies the cursor's row, which may be the start, from your table or a record. The status line
  says which row until the next key, whatever that is. In a stored solution `y` copies nothing and
  says nothing, and an earlier copy stays.
- The copy is the voltages as they were at `y`. It lasts until the next one, on every level, and
  isn't saved.
- `p` is one edit, and moves the cursor down to the new step, on the same ring. With nothing copied
  it only says so. In a record or a stored solution it does nothing, and says nothing.
- Undo and redo move the cursor to the step that they change. A new edit forgets what redo had.
- A cloud that could leave by either end is shown leaving by the left.
- Every level is open from the start. Its pars are what its stored solutions score, even where they
  can be beaten.
- A stored solution earns nothing until you type it in. A level whose two solutions are the same
  shows one.
- A level's two records are taken from your own table whenever it solves the level, and cut after
  the solving step. One is for fewest steps, with ties going to less heating, and one for least
  heating, with ties going to fewer steps. A tie on both keeps the older one. Best scores and stars
  are what the records score.
- `b` from a stored solution goes to the first record, and `s` from a record to the quick solution.
  With no record, `b` only says so. Enter on a stored solution does nothing.
- Enter on a record is one edit, and puts the cursor on step 1. If the record is already your table,
  the history and the cursor are untouched.
- The game starts on the list, with the level that was chosen. Cursors and the flip aren't saved.
- A save is damaged if its bytes have changed, if any table in it or in its history couldn't have
  been typed on its level, or if typing in its two records wouldn't make them the records.
- A failed save is tried again after each key, and on quitting. A game that ends with a failed save
  says so on standard error, and keeps its usual exit code.
- A save is given up after 10 s, and has then failed, unless it's in a call that can't be cut short.
  So a stalled disk can hold up the keys, and a late save that goes through may count as saved.
- `q` saves first, and asks only if edits would still be lost. Choosing a level isn't an edit.
  Ctrl-C never asks. Ctrl-Z saves before it suspends the game.
- At `q`, at every other ending and at Ctrl-Z, a save that has gone is written again, even with no
  new edit. A game that has never had a save, and has nothing to keep, writes none.
- If the folder is removed or replaced during play, the next save makes it and claims it again. That
  save fails if another game is using the new folder. One that has another save isn't claimed.
- The game's own bytes are those that it loaded or last wrote, even in a save that failed. At each
  save, at `q`, at every other ending and at Ctrl-Z, any other file is left alone, sound or damaged,
  and that's a failed save. So is a link, a folder or a file that can't be read in the save's place.
- Once the save has been found gone or changed, or couldn't be looked at, `q` asks if the game holds
  any edit or record, made now or loaded. That lasts until a save succeeds.
- While the terminal is too small for the game, the only keys that work are those for quitting.
- `=` and `_` work as `+` and `-`, and Delete and Backspace as `x`. Ctrl-H is Backspace, on every
  page.
