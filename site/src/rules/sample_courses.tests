// Built courses that tests share.
import random
import ./design { Design, Drum, Lane, Post, Spot }
import ./verdict { Ready }

// From middle 3 the only way on is by far 2. A lion that goes straight on to middle 4 is stuck.
pub const dead_end = Design { far: "..4.9.9.9", middle: "0000000..99" }
pub const dead_end_with_envelope = Design { ..dead_end, far: "..4.j.9.9" }

// The coach, who advises on the classic courses and has no chart, would go round in a circle here.
pub const roundabout = Design { far: "..4.3", middle: "344.d...34", near: "........3" }

// From somewhere on each of these, the quickest way begins with a rest, or with a lift.
pub const takes_a_rest = Design { far: "..0.9.0.40", middle: "33.0.49..1.9", near: "0.........9" }

pub const takes_a_lift = Design {
  far: "4.....9.4..4",
  middle: "009...0.....00",
  near: "....4.....4",
}

// A design with a lawful opening, and poles strewn at random. Heights of 0 and 9 are too far apart
// for a leap, so many of these have dead ends, or no way at all.
pub fn strewn(seed: u64, columns: Int) -> Design {
  var dice = random.new(seed)
  var design = Design { drum: Drum.all[dice.below(3)], middle: "33" }
  density = 20 + dice.below(35)
  for column in 0..columns {
    for lane in Lane.all {
      is_last = column == columns - 1
      post = Post {
        level: [0, 0, 4, 9, 9, dice.below(10)][dice.below(6)],
        has_envelope: dice.below(8) == 0,
      }

      has_pole = if is_last { lane == :middle } else { dice.below(100) < density }
      if has_pole and (lane != :middle or column > 1) { design.put(Spot { lane, column }, post) }
    }
  }

  design
}

// The quickest way takes 151 slow beats, and the music has 120.
pub const maze = Design {
  far: ".4.....9.09.0...0..09..0..9..44...0......0..4....9..4..9..4",
  middle: "00...9.9..0.0.9........4..0.......99.0..49..9...4...0..4...0",
  near: ".9...9.....9..9.4..90.90..9.0.9..4...09....4....4..0.9",
}

// The maze with a straight run of poles from that column on.
pub fn eased_maze(from: Int, drum: Drum = :slow) -> Design {
  Design { ..maze, drum, middle: maze.middle[..from] + "4".repeat(60 - from) }
}

pub fn ready(design: Design) -> Ready {
  :ready(found) = verdict.judge(design) else panic("it should be ready")
  found
}
