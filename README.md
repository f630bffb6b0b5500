# Carry the Antiparticles

A puzzle for the terminal. Nine rings make hills and valleys of voltage along a tube. You fill in
each ring's voltage for each step, and carry clouds of particles to the center without spilling
any. Positive clouds (●) rest in the valleys, and negative ones (○) hang under the hilltops, so a
shelter for one is a slope for the other.

```
7. First atoms                 Combine exactly 12 pairs on ring 5, and lose none
                              ╎╎                           start     12●   12○
+4                            ╎╎                           trapped    0     0
+3                            ╎╎                           combined  12    12
+2                            ╎╎                           lost       0     0
+1           ╭────╮·····························╭────╮
 0  ╌╌╌╌╮    │    ╰──────────12✦ ──────────╮    │    ╰╌╌╌╌ cloud energy  rings
-1      ╰────╯·····························╰────╯           12○      0   2-7
-2                            ╎╎                            12●      0   3-8
-3                            ╎╎
-4                            ╎╎
                              ╎╎
  ring    1    2    3    4   [5]   6    7    8    9       shake heating
 start    0    0   -2●   0    0    0   +2○   0    0
     1    0   +1   -1●   0    0    0   +1○  -1    0           0       0
     2   -1   +1    0    0    0    0    0   -1   +1           0       0 solved
```

Each of the 15 levels has three stars: one for solving it, one for few steps and one for little
heating. Big jumps in voltage save steps, but they shake the clouds. A goal's amount is exact, and
losing any particle spoils the run.

## Playing
It needs a terminal of at least 80 by 24.

    stet build
    tmp/main

| Key | What it does |
|-|-|
| Arrows, or `h` `j` `k` `l` | Move in the table. The profile shows the cursor's step |
| `+` `-` `0` | Raise, lower or ground the ring |
| Enter, `x` | Add a step below the cursor, or remove the cursor's step |
| `y` | Copy the cursor's row, from your table or a record |
| `p` | Paste it as a new step below the cursor, on any level whose wiring it fits |
| `u` `r` `c` | Undo, redo, or clear the table |
| Space | Play the table from the start |
| `f` | Flip the profile, to see it as the negative clouds do |
| `s` | Show the stored quick solution, then the gentle one |
| `b` | Show your record for fewest steps, then for least heating. Enter makes it your table |
| `n`, Esc | Go to the next level, or to the list |
| `?` | Show the whole model |
| `q`, Ctrl-C | Save and quit. `q` asks first if work would be lost, and Ctrl-C never asks |

The copy lasts until you copy another row or quit. `p` refuses a step that would move a stuck ring,
or give different voltages to rings that share a supply.

To solve the first level, open it with Enter and type `-` `h` `-` Enter `l` `-`.

## Saving
Each level's table, its undo and redo history and its records are saved as you play, along with the
chosen level. They go in the file `antiparticles.save`, in the first of these folders that applies:

1. The one given by `--saves FOLDER`.
2. `$XDG_STATE_HOME/antiparticles`.
3. `~/.local/state/antiparticles`.

`--no-save` reads and writes nothing. The game won't start if the save is damaged or can't be read,
if another game is using the folder, or if the folder can't be made. To start afresh, quit, and then
move the file away. If a save fails while you play, the last line says "Not saved" and why, until
one works. A game that ends with a failed save says so on standard error.

The game looks at the file whenever it saves, and when you quit, it's stopped by a signal, its
terminal closes or you press Ctrl-Z. If the file has gone, it's written again. If its bytes aren't
those that the game loaded or last wrote, it's left alone, and the save fails. Move it away, and the
next key saves this game. Until then, `q` asks if the game holds any edit or record. There are two
limits: the game doesn't watch the folder between those moments, and it can lose a race with
something that changes the file while it's saving.

Killing the game can lose the last second, and whatever a slow disk hasn't finished. If the save was
removed or changed since the game last looked, a kill loses all of the work. A stalled disk can hold
up the keys, and a late save that goes through may count as saved, with no warning. After SIGTERM or
a closed terminal the game waits 25 seconds for the disk, and then ends as if killed.

## What's proved
The proofs cover any level, any table and any key, and stop short of what's drawn.

**The trap**
- A run starts with its level's voltages, no heating, and cold clouds on their own rings.
- After every step, each charge's trapped, combined and lost particles add up to its starting count.
- A particle moves, combines or leaves the tube only if no hill on its way is higher than its
  energy, which is its height plus its heat plus the shake. One that has a way out is lost, by the
  left if it has two.
- A particle combines only if it can reach the center, and as many positive ones have combined as
  negative ones. Every pair that can combine does, leftmost clouds first.
- A particle that stays trapped rests on a ring that's as low as any in its reach. A tie goes to
  the ring where fewest of its charge have stopped so far in that step, and then to the leftmost.
- After a step, a cloud's heat is the energy that its hottest particle had above that ring, less 1,
  and never below 0. So no heat comes from nowhere.
- The heating is the sum of every particle's shakes and falls.
- A step that repeats the step above it loses nothing, and adds no heating.

**The verdict**
- A table counts as solved exactly when, at some step, the amount is exact and nothing is lost. Its
  score is that of the first such step, and no earlier step has lost a particle.
- For any other table, the verdict names the first step that spills or combines too many. If there's
  no such step, it's "Not solved yet".
- "Not solved yet" means that enough particles are left for the goal, provided that the level began
  with enough. It doesn't promise that the rings can still bring them to the center.

**Your tables and records**
- Setting a ring changes it and those that share its supply, in that step, and nothing else. It's
  refused just for the start, a stuck ring, or a voltage beyond 4 either way. Adding or removing a
  step leaves the others as they are.
- `y` copies the voltages of the cursor's row, in your table or a record, and never from a stored
  solution. No other key changes the copy, and a loaded game has none. `y` changes no table, history
  or record.
- In your table, `p` adds exactly the copied voltages below the cursor's row as one edit, and moves
  the cursor down to them. The other steps keep theirs. It's refused just when nothing has been
  copied, or the step doesn't fit the level's wiring, and then no table or history changes.
- `u` goes back through every table that led to this one, and `r` retraces them until the next edit.
- Only an editing key changes a table or a record, and only while your own table is on the screen.
  The exception is Enter on a record, which makes that your table as one edit. No key changes
  another level's table or records.
- Every table keeps to its level's wiring and to 4 volts either way, whether it was typed, pasted
  into, brought back or loaded. So does every table that `u` and `r` lead to. The proofs rely on the
  game's own check of whether a step fits the wiring, and that check is only tested.
- In play, a record changes only when your own table solves the level and beats it: by steps and
  then heating, or by heating and then steps. It's then that table, cut after the solving step.
- Every record, even a loaded one, keeps to the wiring, and playing it gives the score that's kept
  with it. The table that's shown as a record is that record.
- A level has one star if it has records, one if its fewest steps are at or under par, and one if
  its least heating is.

**Saving**
- Any game, turned into bytes and back, is accepted, and has the same tables, history, records and
  chosen level.
- A change counts as saved only once a write of its bytes has succeeded.
- `q` quits without asking only if every table, history and record counts as saved. Otherwise it
  takes a `y` at the question. Ctrl-C isn't covered, and never asks.
- The save is only written if the latest read of that folder found no save, or the game's own bytes.
  Saving makes no bytes the game's own except those that it tried to write, and once it has
  succeeded, they're the only ones.
- Loading the save at the start, when saves happen, and all that the folder and the disk do, are
  only tested. So is finding that a save has gone or changed, after which no work counts as saved.

**Crashes**
- Working out a table always ends.
- No index or sum in the game's own code goes out of range. That doesn't cover the libraries, a few
  counts that no real table is large enough to overflow, or the calls of `panic`, each of which says
  what it assumes.

## What's checked by the build
That both stored solutions solve their level, and keep to its wiring. They set the pars, some of
which can be beaten.

## What's only tested
- That the trap agrees with a second, plain version of the model (model.tests).
- Which key makes which edit and where the cursor goes, apart from what's said above of `u`, `r` and
  `p`, and the order in which `s` and `b` show tables. Random keys are compared with a plain version
  of the game (keys.tests).
- Finding that the terminal is too small, that keys do what the screen offers, that every listed key
  does something, and that Ctrl-H is taken for Backspace (prompts.tests).
- The goal, the ledger, the table, the verdict and the profile's clouds, heat and dotted lines. They
  are read from the screen and compared with the plain model (readouts.tests).
- The `?` page, word for word, with its numbers measured on the trap (screen/rules.tests).
- That a save that's cut short or changed is refused (progress.tests), and that two games don't
  share a folder (save_folder.tests).
- Whole games on a simulated machine: the options, saving at every ending, and within a second on a
  quick disk, the warning, and kills, power cuts and disk faults during a save (visits.tests).
- That the game ends with your work in the folder or says that it wasn't saved, and leaves other
  saves alone. Random games have their save removed, changed and put back (meddling.tests).
- The built game with a closed terminal, a kill, a save that's removed or changed, and 1,000 steps
  with 20,000 edits (test/run.stet). How quick the keys are at that size was measured by hand.
- By examples: the pars, the menu, playing, what `y` and `p` say, restoring the terminal, and the
  colors of the charges and the verdicts.

## The code
| In src/ | What it has |
|-|-|
| landscape, swarm, trap | The model: how far a cloud rolls, one charge's particles, and one step |
| proofs/ | The lemmas behind the claims on a step |
| level, levels, attempt | Wiring and goals, the levels, and judging a table |
| sheet, record, app | The table with its history, the best tables, and the state of the interface |
| progress, save_folder, saver | What's saved, where it's kept, and writing it in the background |
| view, screen/, main | The keys, the drawing and the terminal |
