// The columns, colors and notation that the profile and the table share.
import extra/term_ui as ui
import extra/tui { Color, Run, Style }
import ../landscape { Charge, ring_count }

pub const screen_columns = 80
pub const screen_rows = 24

// A ring is a column for its edge, and then these for its label.
pub const label_columns = 4

// Where the numbers to the right of the tube begin.
pub const side_column = 58

// Rings -1 and 9 are the ends of the tube.
pub type RingOrEnd = Int where -1 <= it <= ring_count

// The first column of a ring's label.
pub fn ring_column(ring: RingOrEnd) -> Int { 9 + ring * (label_columns + 1) }

pub const plain = Style {}
pub const muted = Style { dim: true }
pub const strong = Style { bold: true }
pub const good = Style { color: :green, bold: true }
pub const bad = Style { color: :red, bold: true }
pub const combined = Style { color: :magenta, bold: true }

pub table color(charge: Charge) -> Color {
  :positive => :yellow
  :negative => :cyan
}

// These tell the charges apart without color.
pub table dot(charge: Charge) -> Str {
  :positive => "●"
  :negative => "○"
}

// A cloud's label, such as "12● ".
pub fn cloud(charge: Charge, count: Int) -> Text { "{"{count}".pad_start(2)}{dot(charge)} " }

pub fn star(is_earned: Bool) -> Str {
  if is_earned { "★" } else { "☆" }
}

pub fn signed(number: Int) -> Text {
  if number > 0 { "+{number}" } else { "{number}" }
}

// Shows one line of keys, each with what it does.
pub fn show_keys(keys: [(Str, Str)], gap: Str = "  ") {
  var runs = List<Run>()
  for (key, action) in keys {
    if not runs.is_empty() { runs.push(Run { text: gap, style: muted }) }
    runs.push(Run { text: key, style: strong })
    runs.push(Run { text: " {action}", style: muted })
  }

  ui.styled_text(runs, wraps: false)
}
