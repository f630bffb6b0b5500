import ../attempt
import ../levels

fn drawn(level_index: Size, steps: [Voltages], up: Charge = :positive) -> Text {
  traps = attempt.play(levels.all[level_index], steps).traps
  var frame = Frame.new((look.side_column, rows))
  draw(edit frame, Picture { before: traps.get(steps.size - 1), after: traps[steps.size], up })
  frame.text()
}

test "a cloud is drawn where it rests, with its heat and the stretch that it rolled over" {
  expect drawn(4, [[3, 0, 0, 2, -1, 3, 0, 0, 0]]).contains("""
    +3      ╭────╮···················╭────╮
    +2      │    │         ╭────╮ ╎╎ │    │
    +1      │    │         │    │ ~2 │    │
     0  ╌╌╌╌╯    ╰─────────╯    │12● │    ╰───────────────╌╌╌╌
    -1                          ╰────╯
    """)
}

test "a negative cloud hangs under its hill, and sits in a valley once the view is flipped" {
  expect drawn(1, []).contains(
    "+3                            ╎╎           ╭────╮\n+2                            ╎╎           │12○ │"
  )
  expect drawn(1, [], up: :negative).contains(
    "+2                            ╎╎           │12○ │\n+3                            ╎╎           ╰────╯"
  )
}

test "new pairs are marked in the center, and a loss at its end of the tube" {
  expect drawn(6, levels.all[6].quick).contains("12✦")
  expect drawn(0, [[1, 1, 0, 0, 0, 0, 0, 0, 0]])
    .contains("12●\n 0  ╌╌╌╌╯         ╰───────────────────────────────────lost")
}

test "any step can be drawn" (choice: u8, steps: List<Voltages>, up: Charge) {
  expect drawn(choice % levels.all.size, steps, up).contains("+4")
}

// The columns of the particles that have this dot, halfway through a table's last step.
fn halfway(level_index: Size, steps: [Voltages], dot: Char) -> List<Int> {
  traps = attempt.play(levels.all[level_index], steps).traps
  var frame = Frame.new((look.side_column, rows)), columns = List<Int>()
  draw(edit frame, Picture {
    before: traps[steps.size - 1],
    after: traps[steps.size],
    up: :positive,
    percent_rolled: 50,
  })

  for line in frame.text().lines() {
    for column, char in line.char_list() {
      if char == dot { columns.push(column) }
    }
  }

  columns
}

test "rolling particles head for the place where they end up" {
  // The labels of rings 3, 5 and 7 begin in columns 19, 29 and 39, and the left end's in column 4.
  expect halfway(6, levels.all[6].gentle, '●') == [24, 25, 26, 27]
  expect halfway(6, levels.all[6].gentle, '○') == [34, 35, 36, 37]
  expect halfway(0, [[0; 9]], '●') == [12, 13, 14, 15]
  expect halfway(0, [[1, 1, 0, 0, 0, 0, 0, 0, 0]], '●') == [36, 37, 38, 39]
}
