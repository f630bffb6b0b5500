import ../player { escape, gentle, keys_for, screen_after }

test "the menu lists every level, and opens the chosen one" {
  expect screen_after(escape).contains("15  Checkerboard")
    and not screen_after(escape).contains("…")
  expect screen_after("{escape}jj\r").contains("3. Two into one")
  expect screen_after("{escape}k\r").contains("15. Checkerboard")
  expect screen_after("{escape}j ").contains("2. Upside down")
}

test "the menu gives each level its own stars and bests, beside its pars" {
  screen = screen_after("{gentle}n{keys_for(levels.all[1].quick)}n{escape}")
  expect screen.contains("4 of 45 ★")
  expect screen.lines()[6..9].map(line => line.trim()) == [
    "1  First carry           ★ ☆ ★       2   par 1           8   par 8",
    "2  Upside down           ★ ★ ☆       1   par 1          24   par 9",
    "3  Two into one          ☆ ☆ ☆       -   par 1           -   par 10",
  ]
}
