import random
import ./course { Classic }
import ./dancing { at_the_gap, pole_at, under_the_lettuce }
import ./design { Design }
import ./rapport { Rapport }
import ./slow_model { reachable_stances }

test "the head aims at the nearest pole ahead unless it's steered to another within reach" {
  show = at_the_gap()
  expect aim(show, none) == pole_at(show, 16)
  expect aim(show, pole_at(show, 17)) == pole_at(show, 17)
  expect aim(show, pole_at(show, 18)) == pole_at(show, 16)
}

test "with nothing ahead, the head aims at its own pole" {
  show = under_the_lettuce()
  expect aim(show, none) == show.layout.lettuce
}

test "a nudge keeps to its lane over a gap, and does nothing at the edge" {
  poles = [Pole { x: 0 }, Pole { x: 80, depth: 70 }, Pole { x: 160 }]
  expect Direction.all.map(it => nudge(poles, poles[0], it))
    == [poles[0], poles[2], poles[1], poles[0]]
}

test "wherever the lion stands, the arrow keys can pick every pole within reach" {
  layout = each(Classic.all).course().layout()
  for stance in reachable_stances(layout, [8]) {
    for trust in [0, 2, 8] {
      poles = layout.poles.filter(it => leap.can_reach(stance, Rapport { trust }, it))
      for start in poles {
        var picked = Set.of([start])
        for _ in poles {
          for from in poles.filter(it => picked.has(it)) {
            for direction in Direction.all { picked.add(nudge(poles, from, direction)) }
          }
        }

        expect poles.filter(it => not picked.has(it)) == []
      }
    }
  }
}

fn missed_by_arrows(poles: [Pole], start: Pole) -> List<Pole> {
  var picked = Set.of([start]), waiting: List<Pole> = [start]
  while waiting.pop() is some(from) {
    for direction in Direction.all {
      next = next_aim(poles, from, direction)
      if not picked.has(next) { waiting.push(next) }
      picked.add(next)
    }
  }

  poles.filter(it => not picked.has(it))
}

test "the arrow keys can pick a pole that every nudge passes by" {
  poles = each(
    Design { far: "0...0.0", middle: ".0...0..0", near: "0...0.00" },
    Design { far: "..0.00", middle: "...0...00", near: "..0.0..0" },
    Design { far: "..0...0.0", middle: "0......0", near: "0....0..0" },
  ).poles()
  expect not poles.all(it => can_nudge_to_all(poles, it))
  expect poles.flat_map(it => missed_by_arrows(poles, it)) == []
}

test "however the poles within reach are strewn, the arrow keys can pick every one" (seed: u64) {
  var dice = random.new(seed)
  row = "0".repeat(9)
  poles = Design { far: row, middle: row, near: row }.poles().filter(_ => dice.below(5) < 2)
  expect poles.flat_map(it => missed_by_arrows(poles, it)) == []
}
