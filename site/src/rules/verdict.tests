import ./course { Classic, temple }
import ./dancing { follow_words }
import ./design { Drum, Spot }
import ./pilot { Pace }
import ./sample_courses { dead_end, eased_maze, maze, ready, roundabout, strewn }
import ./slow_model { dance_everywhere }
import ./steering

// As the README numbers them.
table number_of(fault: Fault) -> Int {
  :too_few_poles                                => 1
  :wide_start or :steep_start or :gift_at_start => 2
  :past_lettuce                                 => 3
  :no_way                                       => 4
  :too_slow                                     => 5
}

// The fault's number and its poles, or "ready".
fn said_of(design: Design) -> Text {
  match judge(design) {
    :ready(_) => "ready"
    :faulty(fault, marked) =>
      "{number_of(fault)}: {marked.map(it => Spot.of(it).name()).sorted().join(", ")}"
  }
}

test said_of {
  Design {}                                        => "1: "
  Design { middle: "00" }                          => "1: middle 0, middle 1"
  Design { middle: "a..7", far: ".....0" }         => "1: middle 0, middle 3"
  Design { middle: "000" }                         => "ready"
  Design { middle: "0000" }                        => "ready"
  Design { middle: "0..000" }                      => "2: middle 0, middle 3"
  Design { middle: "0700" }                        => "2: middle 0, middle 1"
  Design { middle: "7000" }                        => "2: middle 0, middle 1"
  Design { middle: "0a00" }                        => "2: middle 0, middle 1"
  Design { middle: "a000", far: "...0" }           => "2: middle 0, middle 1"
  Design { middle: "0.000" }                       => "ready"
  Design { middle: "0600" }                        => "ready"
  Design { middle: ".....000a", far: "0" }         => "ready"
  Design { middle: "0000", far: "...0" }           => "3: far 3"
  Design { middle: "0007", far: "..0.0", near: "...0" } => "3: far 4, near 3"
  Design { middle: "0000..0000" }                  => "ready"
  Design { middle: "00006666" }                    => "ready"
  Design { middle: "00007777" }                    => "4: middle 3"
  Design { middle: "0000...0000" }                 => "4: middle 3"
  Design { middle: "0000..0" }                     => "4: middle 3"
  Design { middle: "0000....0", far: "...0", near: "..0" } => "4: far 3, middle 3"
  Design { middle: "007" }                         => "4: middle 1"
  Design { middle: "0000...0000", far: "......0" } => "ready"
}

test "a way that outlasts the music is the fifth fault" { expect said_of(maze) == "5: middle 44" }

// How a player keeps time. An eager one presses on every beat from the first, even during a move.
type Player = eager | patient | early | late

fn follow(found: Ready, player: Player) -> Show {
  var show = Show(found.charted.course)
  beat = found.charted.course.beat()
  offset = match player {
    :early => -beat / 10
    :late => beat / 10
    else => 0
  }

  for count in (if player == :eager { 0 } else { 1 })..=90_000 / beat {
    if show.has_lettuce() { break }
    show.advance(count * beat + offset - show.now)
    if player == :patient and show.now <= show.last_act().end() { continue }
    advice = found.charted.advise(show, steering.aim(show, none))
    follow_words(edit show, advice.text())
  }

  show
}

fn check_ready(found: Ready) {
  shows = Player.all.map(it => follow(found, it))
  expect shows.all(it => it.has_lettuce() and review.stars(it) >= 2)
  expect shows.all(it => it.applause() == shows[0].applause())
  expect found.charted.course.thresholds[0] < found.charted.course.thresholds[1]
    and review.stars(found.showpiece) == 3
  expect found.showpiece.acts.all(
    it => it.start < 90_000 and it.steadiness is not some(:early | :late)
  )
}

test "a course is ready if it can be won, and otherwise the furthest landings are marked" (
  seed: u64,
) {
  design = strewn(seed, 12)
  danced = dance_everywhere(Course.unrated(design))
  match judge(design) {
    :ready(found) => {
      expect danced[0].1
      check_ready(found)
    }
    :faulty(fault, marked) => {
      heads = danced.map(it => it.0.stance().head)
      expect fault == :no_way and not danced[0].1
      expect heads.all(head => marked.has(head) == heads.all(it => it.x <= head.x))
      expect marked.all(it => heads.has(it))
    }
  }
}

test "on any long course that's ready, the advice earns two stars however the beat is kept" {
  set_time_limit(2m)
  var paces = Set<Pace>()
  for drum in Drum.all {
    for from in 2..60 by 3 {
      :ready(found) = judge(eased_maze(from, drum)) else continue
      paces.add(found.charted.pace)
      check_ready(found)
    }
  }

  expect paces.size == 3
}

test "the advice wins past a dead end, and where the coach would go round in a circle" {
  check_ready(ready(each(dead_end, roundabout)))
}

test "on a copy of a classic course, following the advice earns two stars and not three" {
  found = ready(each(Classic.all).course().design)
  check_ready(found)
  expect found.charted.pace == :leisurely and review.stars(follow(found, :eager)) == 2
}

test "the fullest course is ready, even with an envelope on every pole that can have one" {
  set_time_limit(2m)
  pole = each("0", "a")
  row = pole.repeat(59)
  check_ready(ready(Design { far: row, middle: "00" + pole.repeat(58), near: row }))
}

test "the thresholds for four poles are a tenth under the advice's applause, and over it" {
  // That's a blink and a peer for 60 each, 30 for two steps, a triple lift and the lettuce. The
  // game also hesitates, for 20 and a fourfold lift.
  found = ready(Design { middle: "0000" })
  expect follow(found, :patient).applause() == 800 and found.showpiece.applause() == 870
  expect found.charted.course.thresholds == [720, 860]
}

test "the third star takes more than the advice earns, even where showing off all the way is worse" {
  found = ready(roundabout)
  expect review.stars(follow(found, :patient)) == 2
}
