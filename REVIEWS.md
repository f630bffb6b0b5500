# Reviews

## 2027-01-09, at 099eaba
One bug was found. Below, "gentle" is the keys `-` `h` `-` Enter `l` `-` on level 1's page, which
earn two stars.

### Bug: if the folder goes during play, quitting loses everything without a warning
**Input.** Run `tmp/main --saves S` with no S. Press Enter, type gentle and wait a second. From
another terminal, run `rm -r S`. Press `q`, and start again with the same option.

**The right answer.** The list says "2 of 45 ★", or else the first game says that it wasn't saved.
NOTES.md says that "`q` saves first", and that if the folder is removed during play, "the next save
makes it and claims it again". Its rule 7 is that everything is as I left it, "unless I was told
that it wasn't saved". The game still had all of the work when `q` was pressed.

**What it did.** It quit with 0, asked nothing and printed nothing. The next game said "0 of 45 ★".
With one edit before `q`, the folder is made again and both stars come back.

The loss is just as silent:
- when the game ends by Ctrl-C or SIGTERM, or the table's cursor is moved before `q`;
- in the default folder under `$XDG_STATE_HOME`;
- when the folder is replaced by an empty one, or by an older copy of itself;
- when only `antiparticles.save` is removed. If it's cut short instead, the next game won't start.

### For the owner to decide
- **Should a save that's put in place during play be overwritten?** README.md leaves the folder and
  the disk to tests, so I tried this. Start a game on an empty folder, copy in a save that has three
  stars, as a backup or a sync tool would, and press `j` on the list. That save is replaced without
  a word, and the next game has no stars. If the whole folder is replaced, the game refuses to
  overwrite it, and says "Not saved".

### Noticed, and harmless
- A stored solution's page lists the editing keys, `y` and `p`, though none of them works there.
- A refusal stays on the status line after `?` or a declined `q`, while "Copied…" goes.

### What was tried
All of it was on the built game, in a real terminal. Nothing else went wrong.
- 110,000 keys on all 15 levels, with 43 restarts: edits, copying and pasting within and between
  levels, undo, redo, records, and typing in the stored solutions. After each of 2,500 actions, the
  table, the verdict and the stars matched a separate model, written for this review.
- An empty table, a paste that breaks each kind of wiring, function and modified keys, pasted text,
  bytes that aren't UTF-8, and terminals from 20 by 4 to 200 by 60.
- Folders that are linked, relative, oddly named, moved or copied. A save that's empty, a link or a
  pipe, which is refused with a reason. A write that fails, and a second game through a link.
- Ctrl-Z, signals, 40 kills in the middle of typing, a terminal that stops taking output, and pipes
  in place of the terminal.
- 20,000 edits, with 1,000 steps and then 3,000. A key took about 3 ms and 7 ms, and saves were at
  most 0.3 s apart.

## 2027-01-09, a second review, at 5e9ee3a
No new bug was found. The one above is still there. This review looked where the first didn't: at
what's drawn, at slow and failing disks, and at the ways of naming the folder.

### For the owner to decide
Both need a slow disk, which was imitated by delaying the built game's system calls with strace.
Neither broke a save.
- **Should "killing the game loses at most the last second" hold on a slow disk?** NOTES.md's rule 7
  makes no exception. Run `strace -f -o /dev/null -e inject=fsync:delay_enter=500000 tmp/main
  --saves S`, so that each flush takes half a second. Press Enter and type gentle quickly. Send the
  game SIGKILL 1.3 s after it says "Solved", and the next one has no stars. With 2 s flushes, that's
  still so after 5 s. "Not saved" is never shown, since no save has taken 10 s. On that same disk,
  `q`, Ctrl-C and SIGTERM wait about 7 s, and lose nothing.
- **May a stalled disk freeze the game?** With `inject=renameat:delay_enter=12000000`, an edit is
  followed by almost 12 s in which no key is answered. There's no warning, though NOTES.md says that
  a save of 10 s has failed. The save does go through. A stalled `pwrite64` freezes it too, and is
  then reported. A stalled flush leaves the keys working, but `q` then takes 20 s to ask.

### Noticed, and harmless
- Backspace doesn't remove a step on a terminal that sends it as Ctrl-H, even with `stty erase ^H`.
  NOTES.md says that it works as `x`, and it does where it's sent as DEL.

### What was tried
All of it was on the built game, in a terminal.
- 48,000 screens, from the stored solutions of all 15 levels with random changes, both ways up. The
  profile's clouds, heat, paths, pairs and losses, the ledger, and each step's shake and heating
  matched a separate model. That includes crowded ledgers and energies that are off the scale.
- Every hint and the `?` page, read against the model. Playing a table through `?` and resizes.
- 29 disk faults, such as a full or read-only disk, denied access, and failed flushes and locks.
  Each was reported or did no harm. The stars that were saved before always came back.
- 34 ways to lay out the folder, or to change it and then edit: links at each level of its path,
  links that are repointed or left dangling, and missing parents. Also an empty, relative or
  non-UTF-8 `XDG_STATE_HOME`, no `HOME`, and bad options.
- Five games started at once on a new folder, of which just one ran. One save folder inside another.
  A save from before copying and pasting was added, and the other way round.
- Ctrl-Z in bash, followed by `fg`, `bg`, `kill` or `exit`. A terminal's replies, mouse and focus
  reports, and unfinished escape sequences, none of which edited the table.
- 20,000 edits on each of the 15 levels, and a record of 999 steps that was brought back 500 times.
  The save was 9 MB and loaded in 0.1 s. A key took about 8 ms, and memory peaked at about 270 MB.
