// A course that can be danced, and the three that come with the game.
import ./design { Design }
import ./pole { Pole, Stance }

// The drummer plays for this many milliseconds, and the lettuce has to be taken before they stop.
pub const music_length = 90_000

// `thresholds` has the applause that the second and third stars take. The first only takes the
// lettuce. A trial has a start of its own, in place of the first two middle poles.
pub data Course { design: Design, thresholds: [Int; 2], trial_start: Stance? = none }
  where thresholds[0] < thresholds[1]

// For a show whose stars don't matter.
pub fn Course.unrated(design: Design) -> Course { Course { design, thresholds: [0, 1] } }

pub fn Course.beat(self) -> Int { @design.drum.beat }

pub table Classic | title: Str         | blurb: Str {
  temple          | "Temple Courtyard" | "A slow drum and one wide gap"
  harbor          | "Harbor Bridge"    | "A winding line and two wide gaps"
  moon            | "Moon Ladder"      | "A fast drum and scarce footing"
}

pub table Classic.course(self) -> Course {
  :temple => temple
  :harbor => harbor
  :moon   => moon
}

pub const temple = Course {
  design: Design {
    drum: :slow,
    far: ".0..b1...2..........45f",
    middle: "000011.1222333..3344..556.6677",
    near: ".0..1....2c3........4",
  },
  thresholds: [1800, 2700],
}

pub const harbor = Course {
  design: Design {
    drum: :medium,
    far: ".1...23d3.......4......32b.........55",
    middle: "11112...33..334.4.4.33....112..2334..5.667",
    near: ".1..2.2........4.e.4...2.1.........e4",
  },
  thresholds: [2300, 3300],
}

pub const moon = Course {
  design: Design {
    drum: :fast,
    far: ".0....23..3344........6g..........23...5..67h",
    middle: "0001.2.3......4.55..55...54.3..222..3.4..6..77..8899",
    near: ".0..1.c........4e.....6.5..3......2.3.e",
  },
  thresholds: [2800, 4100],
}

// The lettuce hangs over the pole that's named for it.
pub data Layout { poles: List<Pole>, envelopes: List<Pole>, start: Stance, lettuce: Pole }

pub spec fn Layout.holds(self, stance: Stance) -> Bool {
  @poles.has(stance.head) and @poles.has(stance.tail)
}

pub fn Layout.of(design: Design) -> Layout {
  [tail, head, .., lettuce] = design.middle_poles() else panic("the middle lane is too short")
  Layout {
    poles: design.poles(),
    envelopes: design.envelopes(),
    start: Stance(head, tail),
    lettuce,
  }
}

pub fn Course.layout(self) -> Layout {
  claim result.holds(result.start) and result.poles.has(result.lettuce)
  claim if @trial_start is some(start) { result.start == start }
  claim if @trial_start is none { result == Layout.of(@design) }

  usual = Layout.of(@design)
  start = @trial_start else return usual
  if not (usual.poles.has(start.head) and usual.poles.has(start.tail)) {
    panic("a trial starts on the course's own poles")
  }

  Layout { ..usual, start }
}
