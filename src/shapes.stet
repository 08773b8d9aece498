// The solids that a scene can name. Each profile is about 1 high, and runs from the bottom of the
// axis to its top.
import math { pi }
import ./profile { Part }

// The columns are the defaults for a scene's `size`, `tone` and `gloss`.
pub table Shape | size: F64 | tone: F64 | gloss: F64 {
  ball          | 22.0      | 0.15      | 0.3
  apple         | 23.0      | 0.2       | 0.6
  pear          | 32.0      | 0.12      | 0.3
  lemon         | 25.0      | 0.08      | 0.3
  bottle        | 80.0      | 0.5       | 1.0
  bowl          | 20.0      | 0.1       | 0.4
  goblet        | 38.0      | 0.2       | 1.0
}

// These have tall, smooth sides, down which a highlight runs as a streak.
pub fn Shape.is_tall_vessel(self) -> Bool { self is :bottle | :goblet }

// A narrow part is a fruit's stalk, a goblet's stem or a bottle's neck.
pub fn Shape.has_narrow_part(self) -> Bool { self is :apple | :pear | :goblet | :bottle }

pub fn Shape.has_stalk(self) -> Bool { self is :apple | :pear }

// Returns the heights between which a vessel has its stem or neck. A stalk is known by its finish.
pub fn Shape.narrow_heights(self) -> (F64, F64)? {
  match self {
    :goblet => (0.07, 0.43)
    :bottle => (0.7, F64.infinity())
    else => none
  }
}

// Returns the height at which an open vessel's rim starts.
pub fn Shape.rim_height(self) -> F64? {
  match self {
    :bowl => 0.95
    :goblet => 1.0
    else => none
  }
}

pub fn Shape.parts(self) -> List<Part> {
  match self {
    :ball => [Part { points: half_circle() }]
    :apple => apple
    :pear => pear
    :lemon => lemon
    :bottle => bottle
    :bowl => bowl
    :goblet => goblet
  }
}

fn half_circle() -> List<(F64, F64)> {
  List.filled_by(13, step => {
    angle = pi * F64(step) / 12.0
    (if step == 12 { 0.0 } else { 0.5 * angle.sin() }, 0.5 - 0.5 * angle.cos())
  })
}

// A stalk that widens as it rises from inside the fruit.
fn stalk(foot: F64, tip: F64, radius: F64) -> Part {
  flare = foot + 0.7 * (tip - foot)
  Part {
    points: [(0.6 * radius, foot), (0.75 * radius, flare), (radius, tip - 0.02), (0.0, tip)],
    finish: :stalk,
  }
}

const apple: List<Part> = [
  Part {
    points: [
      (0.0, 0.06),
      (0.09, 0.025),
      (0.2, 0.0),
      (0.37, 0.1),
      (0.51, 0.34),
      (0.56, 0.6),
      (0.49, 0.86),
      (0.29, 1.0),
      (0.12, 0.96),
      (0.04, 0.89),
      (0.0, 0.875),
    ],
  },
  stalk(0.86, 1.17, 0.04),
]

const pear: List<Part> = [
  Part {
    points: [
      (0.0, 0.02),
      (0.12, 0.0),
      (0.29, 0.09),
      (0.365, 0.29),
      (0.31, 0.5),
      (0.21, 0.67),
      (0.16, 0.85),
      (0.09, 0.975),
      (0.0, 1.0),
    ],
  },
  stalk(0.98, 1.17, 0.028),
]

const lemon: List<Part> = [
  Part {
    points: [
      (0.0, 0.0),
      (0.045, 0.02),
      (0.1, 0.07),
      (0.26, 0.2),
      (0.35, 0.47),
      (0.28, 0.73),
      (0.12, 0.885),
      (0.055, 0.97),
      (0.0, 1.0),
    ],
  },
]

const bottle: List<Part> = [
  Part {
    points: [(0.0, 0.0), (0.12, 0.0), (0.135, 0.002), (0.148, 0.02), (0.15, 0.05), (0.15, 0.17)],
  },
  Part { points: [(0.15, 0.17), (0.15, 0.43)], finish: :paper_label },
  Part {
    points: [
      (0.15, 0.43),
      (0.15, 0.5),
      (0.148, 0.56),
      (0.12, 0.635),
      (0.07, 0.7),
      (0.052, 0.77),
      (0.048, 0.85),
      (0.047, 0.92),
    ],
  },
  Part { points: [(0.047, 0.92), (0.057, 0.93), (0.057, 0.955), (0.04, 0.965)] },
  Part { points: [(0.04, 0.965), (0.042, 1.0)], finish: :paper_label },
  Part { points: [(0.042, 1.0), (0.0, 1.0)], finish: :paper_label },
]

const bowl: List<Part> = [
  Part { points: [(0.0, 0.0), (0.66, 0.0)] },
  Part { points: [(0.66, 0.0), (0.63, 0.07), (0.58, 0.14)] },
  Part { points: [(0.58, 0.14), (0.98, 0.32), (1.3, 0.63), (1.46, 0.95)] },
  Part { points: [(1.46, 0.95), (1.47, 0.985), (1.43, 1.0), (1.36, 0.98)] },
  Part { points: [(1.36, 0.98), (1.21, 0.67), (0.9, 0.38), (0.45, 0.23), (0.0, 0.2)] },
]

const goblet: List<Part> = [
  Part { points: [(0.0, 0.0), (0.22, 0.0)] },
  Part {
    points: [
      (0.22, 0.0),
      (0.2, 0.025),
      (0.09, 0.07),
      (0.04, 0.15),
      (0.04, 0.21),
      (0.07, 0.26),
      (0.04, 0.31),
      (0.045, 0.38),
      (0.08, 0.43),
    ],
  },
  Part { points: [(0.08, 0.43), (0.2, 0.54), (0.255, 0.74), (0.27, 1.0)] },
  Part { points: [(0.27, 1.0), (0.245, 1.0)] },
  Part { points: [(0.245, 1.0), (0.23, 0.74), (0.17, 0.56), (0.0, 0.47)] },
]
