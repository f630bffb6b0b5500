// The page that explains the model. It has to say all that trap.stet does, and fit in 80 by 24.
import extra/term_ui as ui
import ./look

const stages: List<(Text, Text)> = [
  (
    "1 Shake",
    "The rings take their new voltages, and the clouds ride them. If any ring jumps more "
      + "than 1 volt, every cloud gains heat: the largest jump, less 1.",
  ),
  (
    "2 Roll",
    "Energy = height + heat. A cloud rolls both ways, over every ring that's no higher "
      + "than its energy. If it gets onto an end of the tube, it's lost. Its path (····) is "
      + "drawn 1 higher than its energy.",
  ),
  (
    "3 Combine",
    "Of the rest, any ● and ○ that roll over ring 5 combine in pairs (✦), leftmost clouds "
      + "first.",
  ),
  (
    "4 Settle",
    "From left to right, each particle stops on the lowest ring that it can reach. Ties "
      + "go to the ring where fewest have stopped so far in this step, then the leftmost. Each "
      + "volt that it falls becomes heat (~), and a merged cloud is as hot as its hottest part.",
  ),
  ("5 Cool", "Every cloud sheds 1 heat."),
]

pub fn show() {
  ui.label("How the trap works", style: look.strong)
  ui.text(
    "The height of a positive cloud (●) is its ring's voltage, and that of a negative one "
      + "(○) is the opposite. Both ends of the tube are at height 0. Each row of your table "
      + "is one step, in five stages:"
  )
  ui.label("")
  for (name, rule) in stages {
    ui.row(() => {
      ui.label(name, style: look.strong, width: :fixed(11))
      ui.text(rule, width: :fill)
    })
  }

  ui.label("")
  ui.text(
    "Your heating adds up every particle's shakes and falls, including a fall to ring 5 "
      + "to combine. A ring marked # is stuck, and rings with the same letter move together."
  )
  ui.spacer()
  look.show_keys([("Any key", "goes back")])
}
