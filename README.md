# Carry the Antiparticles

This is a puzzle for the terminal, set in a toy antimatter trap. Nine rings make hills and valleys
of voltage along a tube. You fill in a table with each ring's voltage at each step, and carry clouds
of particles to the center. Positive clouds (●) rest in the valleys, and negative ones (○) hang
under the hilltops, so a shelter for one is a slope for the other.

Each of the 15 levels asks for an exact amount in the center, and losing any particle spoils the
run. A level has one star for solving it, one for few steps and one for little heating. Big jumps in
voltage save steps, but they shake the clouds. The level's stored solutions set its pars for steps
and heating, and some of those can be beaten.

## Solving the first level
You need Stet, and a terminal of at least 80 by 24. Build the game and start it from this folder.
Leave out `--no-save` when you want to keep your progress.

    stet build
    tmp/main --no-save

1. Press Enter to open the first level. Its cloud is on ring 3, and the cursor is on ring 5.
2. Type `-` `h` `-` to lower rings 5 and 4. The valley widens, and the cloud spreads over it.
3. Press Enter to add a step, and type `l` `-` to lower ring 5 again. The cloud gathers there.

The screen now begins like this. To leave, press `q`, and then `y`, since nothing was saved.

```
1. First carry               Get exactly 12 positives onto ring 5, and lose none
                              ╎╎                           start     12●    0○
+4                            ╎╎                           trapped   12     0
+3                            ╎╎                           combined   0     0
+2                            ╎╎                           lost       0     0
+1                            ╎╎
 0  ╌╌╌╌──────────╮··············╭────────────────────╌╌╌╌ cloud energy  rings
-1                ╰─────────╮12● │                           8●     -1   3-5
-2                          ╰────╯                           4●     -2   5
-3                            ╎╎
-4                            ╎╎
                              ╎╎
  ring    1    2    3    4   [5]   6    7    8    9       shake heating
 start    0    0   -1●   0    0    0    0    0    0
     1    0    0   -1●  -1●  -1●   0    0    0    0           0       0
     2    0    0   -1   -1   -2●   0    0    0    0           0       8 solved



Solved in 2 steps, with heating 8.                ★ solve  ☆ 1 step  ★ heating 8
```

## Keys
| Key | What it does |
|-|-|
| Arrows, or `h` `j` `k` `l` | Move in the table. The profile above it shows the cursor's step |
| `+` `-` `0` | Raise, lower or ground the ring |
| Enter, `x` | Add a step below the cursor, or remove the cursor's step |
| `y` | Copy the cursor's row, from your table or a record |
| `p` | Paste it as a new step below the cursor, on any level whose wiring it fits |
| `u` `r` `c` | Undo, redo, or clear the table |
| Space | Play the table from the start |
| `f` | Flip the profile, to see it as the negative clouds do |
| `s` | Show the stored quick solution, then the gentle one |
| `b` | Show your record for fewest steps, then for least heating. Enter makes it your table |
| `n`, Esc | Go to the next level, or to the list |
| `?` | Show the whole model |
| `q`, Ctrl-C | Save and quit. `q` asks first if work would be lost, and Ctrl-C never asks |

The copy lasts until you copy another row or quit. `p` refuses a step that would move a stuck ring,
or give different voltages to rings that share a supply.

## Saving
Each level's table, its undo and redo history and its records are saved as you play, along with the
chosen level. They go in the file `antiparticles.save`, in the first of these folders that applies:

1. The one given by `--saves FOLDER`.
2. `$XDG_STATE_HOME/antiparticles`.
3. `~/.local/state/antiparticles`.

`--no-save` reads and writes nothing. The game won't start if the save is damaged or can't be read,
if another game is using the folder, or if the folder can't be made. To start afresh, quit, and then
move the file away. If a save fails while you play, the last line says "Not saved" and why, until
one works. A game that ends with a failed save says so on standard error.

The game also saves when you quit or press Ctrl-Z, when a signal stops it, and when its terminal
closes. It looks at the file then, even with no new edit, and before every other save. If the file
has gone, it's written again. If its bytes aren't whichever the game loaded or wrote last, it's left
alone, and the save fails. Move it away, and the next key saves this game. Until then, `q` asks if
the game holds any edit or record.

Saving has these limits:
- The game doesn't watch the folder between those moments, and it can lose a race with something
  that changes the file while it's saving.
- Killing the game can lose the last second, and whatever a slow disk hasn't finished. If the save
  was removed or changed since the game last looked, a kill loses all of the work.
- A stalled disk can hold up the keys, and a late save that goes through may count as saved, with no
  warning.
- After SIGTERM or a closed terminal the game waits 25 seconds for the disk. Then it's stopped,
  which counts as a kill.

## What's proved, and what's only tested
The proofs cover any level, any table and any key, and `stet prove --list-claims` lists them. They
stop short of what's drawn, so everything on the screen is only tested.

**The trap.** It's proved that each charge's trapped, combined and lost particles always add up to
its starting count, that a particle crosses no hill that's higher than its energy, and that pairs
combine only in the center. It's also proved that a table counts as solved exactly when it meets the
goal with nothing lost. "Not solved yet" means that enough particles are left, if the level began
with enough, and not that the rings can still bring them to the center. The build checks that both
stored solutions solve their level and keep to its wiring.

**Your work.** It's proved that every edit can be undone, that no key changes another level's table,
and that `p` adds exactly what `y` copied. Every record is proved to earn its score and its stars,
and to be replaced only by a better one. Every table is proved to pass the game's own check of the
wiring, but that check is only tested. So are which key makes which edit (apart from `u`, `r` and
`p`), most of the cursor's moves, the order in which `s` and `b` show tables, and finding that the
terminal is too small.

**Saving.** It's proved that any game comes back unchanged from its bytes, that a change counts as
saved only once a write of it has succeeded, and that `q` quits without asking only if all work
counts as saved. Ctrl-C isn't covered. It's also proved that the save is only written after a read
that found no save or the game's own bytes. Loading at the start, refusing a save whose bytes have
changed, when saves happen, noticing that a save has gone or changed, and all that the folder and
the disk do are only tested. How quick the keys are with a long history was measured by hand.

**Crashes.** It's proved that working out a table always ends, and that no index or sum in the
game's own code goes out of range. That leaves out the libraries, a few counts that no real table is
large enough to overflow, and the calls of `panic`, each of which says what it assumes.

## The code
| In src/ | What it has |
|-|-|
| landscape, swarm, trap | The model: how far a cloud rolls, one charge's particles, and one step |
| proofs/ | The lemmas behind the claims on a step |
| level, levels, attempt | Wiring and goals, the levels, and judging a table |
| sheet, record, app | The table with its history, the best tables, and the state of the interface |
| progress, save_folder, saver | What's saved, where it's kept, and writing it in the background |
| view, screen/, main | The keys, the drawing and the terminal |

To check a change, run `stet prove --thorough`, and then `stet test --thorough --scripts`. NOTES.md
has the game's finer rules.
