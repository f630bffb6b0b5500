# Reviews

## 2027-01-09, at 099eaba
One bug was found. Below, "gentle" is the keys `-` `h` `-` Enter `l` `-` on level 1's page, which
earn two stars.

### Bug: if the folder goes during play, quitting loses everything without a warning
**Input.** Run `tmp/main --saves S` with no S. Press Enter, type gentle and wait a second. From
another terminal, run `rm -r S`. Press `q`, and start again with the same option.

**The right answer.** The list says "2 of 45 ★", or else the first game says that it wasn't saved.
NOTES.md says that "`q` saves first", and that if the folder is removed during play, "the next save
makes it and claims it again". Its rule 7 is that everything is as I left it, "unless I was told
that it wasn't saved". The game still had all of the work when `q` was pressed.

**What it did.** It quit with 0, asked nothing and printed nothing. The next game said "0 of 45 ★".
With one edit before `q`, the folder is made again and both stars come back.

The loss is just as silent:
- when the game ends by Ctrl-C or SIGTERM, or the table's cursor is moved before `q`;
- in the default folder under `$XDG_STATE_HOME`;
- when the folder is replaced by an empty one, or by an older copy of itself;
- when only `antiparticles.save` is removed. If it's cut short instead, the next game won't start.

### For the owner to decide
- **Should a save that's put in place during play be overwritten?** README.md leaves the folder and
  the disk to tests, so I tried this. Start a game on an empty folder, copy in a save that has three
  stars, as a backup or a sync tool would, and press `j` on the list. That save is replaced without
  a word, and the next game has no stars. If the whole folder is replaced, the game refuses to
  overwrite it, and says "Not saved".

### Noticed, and harmless
- A stored solution's page lists the editing keys, `y` and `p`, though none of them works there.
- A refusal stays on the status line after `?` or a declined `q`, while "Copied…" goes.

### What was tried
All of it was on the built game, in a real terminal. Nothing else went wrong.
- 110,000 keys on all 15 levels, with 43 restarts: edits, copying and pasting within and between
  levels, undo, redo, records, and typing in the stored solutions. After each of 2,500 actions, the
  table, the verdict and the stars matched a separate model, written for this review.
- An empty table, a paste that breaks each kind of wiring, function and modified keys, pasted text,
  bytes that aren't UTF-8, and terminals from 20 by 4 to 200 by 60.
- Folders that are linked, relative, oddly named, moved or copied. A save that's empty, a link or a
  pipe, which is refused with a reason. A write that fails, and a second game through a link.
- Ctrl-Z, signals, 40 kills in the middle of typing, a terminal that stops taking output, and pipes
  in place of the terminal.
- 20,000 edits, with 1,000 steps and then 3,000. A key took about 3 ms and 7 ms, and saves were at
  most 0.3 s apart.
