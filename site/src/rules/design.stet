// What a course is made of: a drum, and three lanes of poles.
import json { Json }
import ./pole { Pole }

pub const column_count = 60
pub const column_spacing = 80
pub const highest_level = 9

// `beat` is the time between drumbeats, in milliseconds.
pub table Drum | label: Str | beat: Int {
  slow         | "Slow"     | 750
  medium       | "Medium"   | 660
  fast         | "Fast"     | 600
}

pub table Lane | depth: Int {
  far          | 70
  middle       | 0
  near         | -70
}

pub type Column = Int where 0 <= it < column_count
pub type Level = Int where 0 <= it <= highest_level

pub data Spot { lane: Lane, column: Column }

// What stands on a spot that isn't empty.
pub data Post { level: Level, has_envelope: Bool = false }

// A lane from above, from column 0. A dot is an empty spot, a digit is a pole's height, and the
// letters a to j are the same heights with a red envelope on top. It stops at its last pole, so
// there's only one way to write it.
pub type Row = Text where is_row(it), "isn't a lane of up to 60 spots"

fn is_row(symbols: Str) -> Bool {
  symbols.size <= column_count
    and symbols.bytes.all(it => it is '.' | '0'..='9' | 'a'..='j')
    and not symbols.ends_with(".")
}

pub data Design { drum: Drum = :slow, far: Row = "", middle: Row = "", near: Row = "" }
pub Design is Json

pub fn Spot.of(pole: Pole) -> Spot {
  lane: Lane = if pole.depth > 0 { :far } else if pole.depth < 0 { :near } else { :middle }
  Spot { lane, column: pole.x / column_spacing }
}

pub fn Spot.name(self) -> Text { "{@lane.name} {@column}" }

fn Design.row(self, lane: Lane) -> Str {
  match lane {
    :far => @far
    :middle => @middle
    :near => @near
  }
}

pub fn Design.at(self, spot: Spot) -> Post? {
  match try @row(spot.lane).bytes.get(spot.column) {
    '.' => none
    symbol if symbol.is_digit() => Post { level: Int(symbol - '0') }
    symbol => Post { level: Int(symbol - 'a'), has_envelope: true }
  }
}

pub fn Design.put(edit self, spot: Spot, post: Post?) {
  var symbols = @row(spot.lane).pad_end(column_count, '.').into_bytes()
  symbols[spot.column] =
    post.map(it => u8(it.level) + (if it.has_envelope { 'a' } else { '0' })) else '.'
  while symbols.ends_with(".") { _ = symbols.pop() }

  row = symbols.utf8_lossy()
  match spot.lane {
    :far => @far = row
    :middle => @middle = row
    :near => @near = row
  }
}

// The far lane comes first, and each lane runs toward the lettuce.
pub fn Design.poles(self) -> List<Pole> {
  var found = List<Pole>()
  for lane in Lane.all {
    for column in 0..column_count {
      post = @at(Spot { lane, column }) else continue
      height = 100 + 13 * post.level
      found.push(Pole { x: column * column_spacing, depth: lane.depth, height })
    }
  }

  found
}

pub fn Design.middle_poles(self) -> List<Pole> { @poles().filter(it => it.depth == 0) }

pub fn Design.envelopes(self) -> List<Pole> {
  @poles().filter(it => @at(Spot.of(it))?.has_envelope else false)
}
