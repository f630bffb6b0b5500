const valley: Voltages = [0, 2, 1, -1, -1, 0, 3, 0, 0]

test "a cold cloud covers the floor of its valley" {
  expect sweep(valley, :positive, 3, 0) == Sweep { energy: -1, first: 3, last: 4, exit: none }
}

test "a cloud gets onto a hill that's exactly as high as its energy, and no higher" {
  expect sweep(valley, :positive, 3, 2) == Sweep { energy: 1, first: 2, last: 5, exit: none }
  expect sweep(valley, :positive, 3, 3) == Sweep { energy: 2, first: 0, last: 5, exit: :left }
}

test "what shelters one charge spills the other" {
  expect sweep(valley, :negative, 3, 0).exit is not none
  expect sweep(valley, :negative, 6, 0) == Sweep { energy: -3, first: 6, last: 6, exit: none }
  expect sweep(valley, :positive, 7, 0).exit == :right
}

test "the grounded end is a wall to a cloud that's below it" {
  edge: Voltages = [-1, 1, 0, 0, 0, 0, 0, 0, 0]
  expect sweep(edge, :positive, 0, 0).exit is none
  expect sweep(edge, :positive, 0, 1).exit == :left
}

test "only the largest jump shakes, and its first volt is free" {
  flat: Voltages = [0; ring_count]
  expect shake(flat, flat) == 0
  expect shake(flat, [1, -1, 1, -1, 1, -1, 1, -1, 1]) == 0
  expect shake(flat, valley) == 2 and shake(valley, flat) == 2
  expect shake([-4; ring_count], [4; ring_count]) == 7
}
