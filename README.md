# Carry the Antiparticles

A puzzle for the terminal. Nine rings make hills and valleys of voltage along a tube. You fill in
each ring's voltage for each step, and carry clouds of particles to the center without spilling
any. Positive clouds (●) rest in the valleys, and negative ones (○) hang under the hilltops, so a
shelter for one is a slope for the other.

```
7. First atoms                 Combine exactly 12 pairs on ring 5, and lose none
                              ╎╎                           start     12●   12○
+4                            ╎╎                           trapped    0     0
+3                            ╎╎                           combined  12    12
+2                            ╎╎                           lost       0     0
+1           ╭────╮·····························╭────╮
 0  ╌╌╌╌╮    │    ╰──────────12✦ ──────────╮    │    ╰╌╌╌╌ cloud energy  rings
-1      ╰────╯·····························╰────╯           12○      0   2-7
-2                            ╎╎                            12●      0   3-8
-3                            ╎╎
-4                            ╎╎
                              ╎╎
  ring    1    2    3    4   [5]   6    7    8    9       shake heating
 start    0    0   -2●   0    0    0   +2○   0    0
     1    0   +1   -1●   0    0    0   +1○  -1    0           0       0
     2   -1   +1    0    0    0    0    0   -1   +1           0       0 solved
```

Each of the 15 levels has three stars: one for solving it, one for few steps and one for little
heating. Big jumps in voltage save steps, but they shake the clouds.

## Playing
It needs a terminal of at least 80 by 24. Nothing is saved when you quit.

    stet build
    tmp/main

| Key | What it does |
|-|-|
| Arrows, or `h` `j` `k` `l` | Move in the table. The profile shows the cursor's step |
| `+` `-` `0` | Raise, lower or ground the ring |
| Enter, `x` | Add a step below the cursor, or remove the cursor's step |
| `u` `r` `c` | Undo, redo, or clear the table |
| Space | Play the table from the start |
| `f` | Flip the profile, to see it as the negative clouds do |
| `s` | Show the stored quick solution, then the gentle one |
| `n`, Esc | Go to the next level, or to the list |
| `?` `q` | Show the whole model, or quit |

To solve the first level, open it with Enter and type `-` `h` `-` Enter `l` `-`.

## What's proved
For any level and any table:
- After every step, each charge's trapped, combined and lost particles add up to its starting count.
- A particle moves, combines or leaves the tube only if no hill on its way is higher than its
  energy, which is its height plus its heat plus the shake. One that has a way out is lost.
- A particle combines only if it can reach the center, and as many positive ones have combined as
  negative ones.
- A table counts as solved exactly when, at some step, the amount is exact and nothing is lost.

Also, setting a ring keeps stuck rings and shared supplies as they're wired, and opening a stored
solution or another level changes none of your tables.

## What's only tested
- Which of the rings in reach a particle settles on, how many combine, the heat that a cloud keeps
  and the heating score. These are compared with a second, plain version of the model.
- That the stored solutions solve their levels. The build checks that, and a test types each one in.
  They set the pars, but aren't known to be the best.
- Undo, the scores and stars, the keys and all that's drawn.

## The code
| In src/ | What it has |
|-|-|
| landscape, swarm, trap | The model: how far a cloud rolls, one charge's particles, and one step |
| level, levels, attempt | Wiring and goals, the levels, and judging a table |
| sheet, app | The table with its history, and the state of the interface |
| view, screen/, main | The keys, the drawing and the terminal |
