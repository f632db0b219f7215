// The three courses of poles.
import ./pole { Pole, Stance }

pub const column_spacing = 80
const lane_spacing = 70

// The drummer plays for this many milliseconds, and the lettuce has to be taken before they stop.
pub const music_length = 90_000

// `beat` is the time between drumbeats, in milliseconds.
pub table Course | title: Str         | blurb: Str                         | beat: Int {
  temple         | "Temple Courtyard" | "A slow drum and one wide gap"     | 750
  harbor         | "Harbor Bridge"    | "A winding line and two wide gaps" | 660
  moon           | "Moon Ladder"      | "A fast drum and scarce footing"   | 600
}

// Each course is drawn from above, with its far lane first. A digit is a pole's height, and the
// letters a to j are the same heights with a red envelope on top.
fn Course.lanes(self) -> List<Text> {
  match self {
    :temple => [
      ".0..b1...2..........45f.......",
      "000011.1222333..3344..556.6677",
      ".0..1....2c3........4.........",
    ]
    :harbor => [
      ".1...23d3.......4......32b.........55.....",
      "11112...33..334.4.4.33....112..2334..5.667",
      ".1..2.2........4.e.4...2.1.........e4.....",
    ]
    :moon => [
      ".0....23..3344........6g..........23...5..67h.......",
      "0001.2.3......4.55..55...54.3..222..3.4..6..77..8899",
      ".0..1.c........4e.....6.5..3......2.3.e.............",
    ]
  }
}

// The lettuce hangs over the pole that's named for it.
pub data Layout { poles: List<Pole>, envelopes: List<Pole>, start: Stance, lettuce: Pole }

pub spec fn Layout.holds(self, stance: Stance) -> Bool {
  @poles.has(stance.head) and @poles.has(stance.tail)
}

pub fn Course.layout(self) -> Layout {
  claim result.holds(result.start) and result.poles.has(result.lettuce)

  var poles = List<Pole>(), envelopes = List<Pole>()
  for lane, marks in @lanes() {
    for column, mark in marks.bytes {
      if mark == '.' { continue }
      level = Int(if mark.is_digit() { mark - '0' } else { mark - 'a' })
      found = Pole {
        x: column * column_spacing,
        depth: (1 - lane) * lane_spacing,
        height: 100 + 13 * level,
      }

      poles.push(found)
      if not mark.is_digit() { envelopes.push(found) }
    }
  }

  [tail, head, .., lettuce] =
    poles.filter(it => it.depth == 0) else panic("the middle lane is too short")
  Layout { poles, envelopes, start: Stance(head, tail), lettuce }
}
