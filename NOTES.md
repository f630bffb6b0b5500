# Notes

## Open questions about the spec
- **Should progress be saved?** The spec doesn't ask for it, so the program touches no file. Tables
  and stars last until you quit, and every level is open from the start.
- **How does "few steps" weigh against "little heating"?** It doesn't: each has its own star, and
  they may be earned with different tables.
- **Is a cloud whose energy equals a hill's height "enough"?** Here it is, and the cloud crosses.

## Rules that must always hold
1. No particle appears or vanishes. For each charge, trapped, combined and lost add up to the
   starting count.
2. A cloud crosses a hill only when its energy is enough, by the model that the screen explains.
3. Particles combine only in the center, one positive with one negative.
4. Every level comes with a stored sequence that solves it, and that I could type in myself.
5. I'm told that a level is solved exactly when my table meets its goal.
6. I never lose my table by accident: every edit can be undone, and looking at a stored sequence or
   at another level leaves it alone.
