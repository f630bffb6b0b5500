// The levels, in the order that they teach the model. The stored sequences set each level's pars.
// They're good, but they aren't known to be the best.
import ./attempt { Score }
import ./level { Level }

pub const all: List<Level> = [
  Level {
    title: "First carry",
    hint: "Positive clouds rest in valleys. Lower rings 4 and 5 to -1, and this one spreads "
      + "out. Then press Enter for another step, and lower ring 5 again.",
    start: [0, 0, -1, 0, 0, 0, 0, 0, 0],
    positive: [0, 0, 12, 0, 0, 0, 0, 0, 0],
    goal: :gather(:positive, 12),
    quick: [[0, 1, 0, 0, -1, 1, 0, 0, 0]],
    gentle: [[0, 0, -1, -1, -1, 0, 0, 0, 0], [0, 0, -1, -1, -2, 0, 0, 0, 0]],
  },
  Level {
    title: "Upside down",
    hint: "Negative clouds float up under the hilltops. Press f to see the landscape as they "
      + "do. A ring that jumps more than 1 volt shakes the whole trap.",
    start: [0, 0, 0, 0, 0, 0, 0, 3, 0],
    negative: [0, 0, 0, 0, 0, 0, 0, 12, 0],
    goal: :gather(:negative, 12),
    quick: [[0, 0, 0, -1, 2, 1, 1, 1, -1]],
    gentle: [[0, 0, 0, 0, 1, 1, 1, 3, 0], [0, 0, 0, 0, 2, 2, 2, 2, 0], [0, 0, 0, 0, 3, 2, 2, 2, 0]],
  },
  Level {
    title: "Two into one",
    hint: "Clouds that come to rest on the same ring merge. A cloud rides its own ring up and "
      + "down for free: only shaking and falling heat it.",
    start: [0, -3, 0, 1, 0, 1, 0, -1, 0],
    positive: [0, 8, 0, 0, 0, 0, 0, 4, 0],
    goal: :gather(:positive, 12),
    quick: [[1, -1, -1, -1, -2, -1, -1, -1, 1]],
    gentle: [
      [0, -2, -1, 0, 0, 0, 0, -1, 0],
      [0, -1, -1, -1, -1, 0, -1, -1, 0],
      [0, -1, -1, -1, -2, -1, -1, -1, 0],
    ],
  },
  Level {
    title: "One third",
    hint: "A cloud shares itself evenly among the lowest rings that it can reach, even when a "
      + "low hill stands between them.",
    start: [0, -2, 0, 0, 0, 0, 0, 0, 0],
    positive: [0, 12, 0, 0, 0, 0, 0, 0, 0],
    goal: :gather(:positive, 4),
    quick: [[0, -2, -2, -1, -2, 0, 0, 0, 0]],
    gentle: [[-1, -1, -1, -1, -1, 0, 0, 0, 0], [-2, -2, -2, -1, -2, 0, 0, 0, 0]],
  },
  Level {
    title: "The stuck hill",
    hint: "Ring 4 is stuck. Lift the cloud up to it, or shake the cloud over it. Either way, "
      + "build a higher wall on each side first.",
    start: [0, -1, 0, 2, 0, 0, 0, 0, 0],
    wiring: [:free, :free, :free, :stuck, :free, :free, :free, :free, :free],
    positive: [0, 12, 0, 0, 0, 0, 0, 0, 0],
    goal: :gather(:positive, 12),
    quick: [[3, 0, 0, 2, -1, 3, 0, 0, 0]],
    gentle: [
      [1, -1, 0, 2, 0, 0, 0, 0, 0],
      [2, 0, 1, 2, 1, 1, 0, 0, 0],
      [3, 1, 1, 2, 2, 2, 0, 0, 0],
      [3, 2, 2, 2, 2, 3, 0, 0, 0],
      [3, 2, 2, 2, 1, 3, 0, 0, 0],
    ],
  },
  Level {
    title: "Excuse me",
    hint: "The hill in your way is a negative cloud's shelter. Opposite clouds pass through "
      + "each other, except in the center.",
    start: [0, -2, 0, 2, 0, 0, 0, 0, 0],
    positive: [0, 12, 0, 0, 0, 0, 0, 0, 0],
    negative: [0, 0, 0, 12, 0, 0, 0, 0, 0],
    goal: :gather(:positive, 12),
    quick: [[2, 0, -1, 1, -2, 0, 2, 0, 0]],
    gentle: [
      [0, -2, 0, 1, 1, 1, 1, 0, 0],
      [0, -1, 0, 0, 0, 1, 1, 0, -1],
      [1, 0, 0, 0, -1, 1, 1, 0, -1],
    ],
  },
  Level {
    title: "First atoms",
    hint: "Opposite clouds combine when both roll over the center in the same step. On each "
      + "side, one needs a hill for a wall, and the other a valley.",
    start: [0, 0, -2, 0, 0, 0, 2, 0, 0],
    positive: [0, 0, 12, 0, 0, 0, 0, 0, 0],
    negative: [0, 0, 0, 0, 0, 0, 12, 0, 0],
    goal: :combine(12),
    quick: [[-2, 2, 0, 0, 0, 0, 0, -2, 2]],
    gentle: [[0, 1, -1, 0, 0, 0, 1, -1, 0], [-1, 1, 0, 0, 0, 0, 0, -1, 1]],
  },
  Level {
    title: "Half measures",
    hint: "Combining goes on until one charge runs out. So split a cloud first, and keep the "
      + "spare half away from the center.",
    start: [0, 0, -2, 0, 0, 0, 2, 0, 0],
    positive: [0, 0, 12, 0, 0, 0, 0, 0, 0],
    negative: [0, 0, 0, 0, 0, 0, 12, 0, 0],
    goal: :combine(6),
    quick: [[0, 0, -1, -1, 0, 1, 1, -1, 0], [1, 0, -1, 0, 0, 1, 0, -1, 0]],
    gentle: [[0, 0, -1, -1, 0, 1, 1, -1, 0], [1, 0, -1, 0, 0, 1, 0, -1, 0]],
  },
  Level {
    title: "The pedestal",
    hint: "The center is stuck on a peak. That suits the negative cloud, but the positive one "
      + "has a long climb.",
    start: [0, -2, 0, 0, 3, 0, 0, 2, 0],
    wiring: [:free, :free, :free, :free, :stuck, :free, :free, :free, :free],
    positive: [0, 12, 0, 0, 0, 0, 0, 0, 0],
    negative: [0, 0, 0, 0, 0, 0, 0, 12, 0],
    goal: :combine(12),
    quick: [[4, 0, 0, 0, 3, 1, 1, 4, 0]],
    gentle: [
      [0, -1, 1, 0, 3, 0, 0, 2, 0],
      [1, 0, 2, 0, 3, 1, 1, 2, 0],
      [2, 1, 2, 0, 3, 2, 1, 2, 0],
      [3, 2, 3, 0, 3, 3, 2, 3, 0],
      [4, 3, 3, 0, 3, 4, 3, 3, 0],
    ],
  },
  Level {
    title: "Looking glass",
    hint: "Rings with the same letter share a supply, so whatever you do on the left happens on "
      + "the right.",
    start: [0, -2, 0, 2, 0, 2, 0, -2, 0],
    wiring: [:a, :b, :c, :d, :free, :d, :c, :b, :a],
    positive: [0, 12, 0, 0, 0, 0, 0, 0, 0],
    negative: [0, 0, 0, 0, 0, 12, 0, 0, 0],
    goal: :combine(4),
    quick: [[-2, -2, -2, 0, 0, 0, -2, -2, -2], [-2, -2, -1, -1, -1, -1, -1, -2, -2]],
    gentle: [
      [-1, -2, -1, 1, 0, 1, -1, -2, -1],
      [-2, -2, -2, 0, 0, 0, -2, -2, -2],
      [-2, -1, -2, -1, -1, -1, -2, -1, -2],
    ],
  },
  Level {
    title: "Odd one out",
    hint: "Five doesn't go into twelve. When a cloud can't share itself evenly, the odd "
      + "particles go to the left.",
    start: [0, -2, 0, 0, 0, 0, 0, 2, 0],
    positive: [0, 12, 0, 0, 0, 0, 0, 0, 0],
    negative: [0, 0, 0, 0, 0, 0, 0, 12, 0],
    goal: :combine(5),
    quick: [[-2, -2, -2, -2, -2, 0, -1, 0, -2], [-2, -1, -2, -2, -1, -1, -1, -1, -2]],
    gentle: [
      [1, -1, -1, 0, 0, 1, 1, 1, 0],
      [1, -1, 0, -1, 0, 1, 0, 1, -1],
      [1, -1, 0, -1, -1, 1, 0, 1, -1],
      [1, -1, 0, -1, 0, 0, -1, 1, -1],
    ],
  },
  Level {
    title: "Bad neighbors",
    hint: "Each cloud's shelter is the other's wall, and the exit is next door. Remember that "
      + "the grounded end holds a cloud whose energy is below 0.",
    start: [2, -2, 0, 0, 0, 0, 0, 0, 0],
    positive: [0, 12, 0, 0, 0, 0, 0, 0, 0],
    negative: [12, 0, 0, 0, 0, 0, 0, 0, 0],
    goal: :combine(12),
    quick: [[2, 0, 1, 1, 0, -1, 2, 0, 0], [1, 1, 2, 1, 1, 0, 2, 0, 0]],
    gentle: [
      [2, -1, 0, 0, 0, 0, 0, 0, 0],
      [2, 0, 0, 0, 0, 0, 0, 1, 0],
      [2, 1, 0, 0, 0, 0, 0, 2, 0],
      [1, 2, 1, 1, 1, 1, 1, 2, 0],
    ],
  },
  Level {
    title: "Two by two",
    hint: "The rings move in pairs, so every hill and valley is two rings wide. Only the center "
      + "is on its own.",
    start: [-2, -2, 0, 0, 0, 0, 0, 2, 2],
    wiring: [:a, :a, :b, :b, :free, :c, :c, :d, :d],
    positive: [6, 6, 0, 0, 0, 0, 0, 0, 0],
    negative: [0, 0, 0, 0, 0, 0, 0, 6, 6],
    goal: :combine(8),
    quick: [
      [-2, -2, 2, 2, 2, 1, 1, 2, 2],
      [-2, -2, 1, 1, 2, 0, 0, 2, 2],
      [-2, -2, -1, -1, 0, -2, -2, 2, 2],
      [-1, -1, -2, -2, -1, -2, -2, 2, 2],
    ],
    gentle: [
      [-2, -2, 0, 0, 1, 1, 1, 1, 1],
      [-2, -2, 0, 0, 2, 2, 2, 1, 1],
      [-2, -2, 0, 0, 1, 1, 1, 0, 0],
      [-1, -1, -1, -1, 0, 0, 0, -1, -1],
      [-1, -1, -2, -2, -1, -1, -1, -2, -2],
      [-2, -2, -2, -2, -1, -1, -1, -2, -2],
      [-2, -2, -1, -1, -1, -1, -1, -2, -2],
    ],
  },
  Level {
    title: "Deep pockets",
    hint: "Both clouds start in pockets that can't be raised. Coax them into deeper ones, or "
      + "shake them out.",
    start: [-3, 0, 0, 0, 0, 0, 0, 0, 3],
    wiring: [:stuck, :free, :free, :free, :free, :free, :free, :free, :stuck],
    positive: [12, 0, 0, 0, 0, 0, 0, 0, 0],
    negative: [0, 0, 0, 0, 0, 0, 0, 0, 12],
    goal: :combine(12),
    quick: [
      [-3, -1, -3, -3, 0, 0, 3, 1, 3],
      [-3, -2, -4, -4, 0, 0, 4, 2, 3],
      [-3, 1, -3, -3, 0, 0, 3, -1, 3],
    ],
    gentle: [
      [-3, -1, 0, 0, 0, 0, 0, 0, 3],
      [-3, -2, -1, 0, 0, 0, 0, 0, 3],
      [-3, -2, -2, 0, 0, 0, 0, 0, 3],
      [-3, -3, -3, 0, 0, 0, 0, 0, 3],
      [-3, -3, -4, 0, 0, 0, 0, 0, 3],
      [-3, -2, -3, 0, 1, 0, 0, 0, 3],
      [-3, -1, -3, 0, 1, 0, 1, 1, 3],
      [-3, 2, -1, 0, 1, 1, 1, 1, 3],
    ],
  },
  Level {
    title: "Checkerboard",
    hint: "Six clouds, and every wall is somebody's home. They needn't all combine in the same "
      + "step.",
    start: [-2, 2, -2, 0, 0, 0, 2, -2, 2],
    positive: [6, 0, 6, 0, 0, 0, 0, 6, 0],
    negative: [0, 6, 0, 0, 0, 0, 6, 0, 6],
    goal: :combine(18),
    quick: [
      [-2, 1, -1, 0, 0, 0, 1, -2, 2],
      [-2, 1, 0, 0, 0, 0, 0, -1, 2],
      [-2, 0, 0, 1, 0, -1, 0, 0, 2],
      [-3, 0, -1, 1, 0, -1, 1, 1, 1],
      [-3, -1, -1, 0, 0, -1, 2, 2, 1],
      [-3, -1, -1, -1, -1, -1, 1, 1, -2],
    ],
    gentle: [
      [-2, 2, -1, 0, 0, 0, 1, -1, 2],
      [-1, 1, 0, 0, 0, 0, 0, -1, 2],
      [-1, 0, 0, 1, 0, 0, -1, 0, 2],
      [-1, -1, -1, 1, 0, 0, -1, 0, 2],
      [-1, -1, -2, 1, 0, 0, -1, 0, 2],
      [-1, 0, -1, 1, 0, 0, -1, 0, 2],
      [-1, 1, 0, 1, 1, 1, 0, 0, 1],
      [-1, 2, 1, 1, 1, 2, 1, 1, 1],
    ],
  },
]

// This plays the stored sequences at build time, so one that doesn't solve its level, or that a
// player couldn't type in, stops the build.
pub const pars: List<Score> = all.map(level => attempt.par(level))
