# Notes

## Open questions about the spec
- **Should progress be saved?** The spec doesn't ask for it, so the program touches no file. Tables
  and stars last until you quit, and every level is open from the start.
- **How does "few steps" weigh against "little heating"?** It doesn't: each has its own star, and
  they may be earned with different tables.
- **Is a cloud whose energy equals a hill's height "enough"?** Here it is, and the cloud crosses.
- **Should a cloud that stays put count when another shares itself out?** Clouds settle from left to
  right, so here it counts only if it's further left. Eight that fall between a cloud of four and an
  empty valley end as 6 and 6, but as 4 and 8 in the mirror image. Counting it on both sides would
  be more natural, but changes the model that the levels were designed on.
- **Should a par be the best that's known?** It's what the stored solution scores, and five can be
  beaten: heating 15 on level 6, 0 on level 11, 33 on level 14 and 2 on level 15, which can also be
  solved in 4 steps. Storing those would make their stars harder.
- **Should Ctrl-C ask before it drops the tables, as `q` does?** Here it quits at once.

## Rules that must always hold
1. No particle appears or vanishes. For each charge, trapped, combined and lost add up to the
   starting count.
2. A cloud crosses a hill only when its energy is enough, by the model that the screen explains.
3. Particles combine only in the center, one positive with one negative.
4. Every level comes with a stored sequence that solves it, and that I could type in myself.
5. I'm told that a level is solved exactly when my table meets its goal.
6. I never lose my table by accident: every edit can be undone, and looking at a stored sequence or
   at another level leaves it alone.

## Other rules that a player would notice
The game's `?` page (src/screen/rules.stet) gives the model. Besides that:
- A goal's amount is exact, and losing any particle spoils the run. Spare ones have to stay trapped.
- A run is scored at the first step that meets the goal. Later steps are shown, but don't count.
- A run that never meets the goal is told its first fault: a spill, or too many pairs. That's more
  than the goal asks for, or so many that too few particles are left to gather. A step that has both
  faults counts as a spill.
- A ring goes from -4 to +4 volts. A table may have any number of steps.
- Editing a step leaves the later ones as they are, and a new step copies the one above it.
- Undo and redo move the cursor to the step that they change. A new edit forgets what redo had.
- A cloud that could leave by either end is shown leaving by the left.
- Stars are earned as soon as your table solves the level, and stay when you change it. A stored
  solution earns none until you type it in. A level whose two solutions are the same shows one.
- `q` asks first if any table has been edited.
- While the terminal is too small for the game, the only keys that work are those for quitting.
- `=` and `_` work as `+` and `-`, and Delete and Backspace as `x`.
