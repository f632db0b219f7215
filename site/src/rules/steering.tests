import ./course { Classic }
import ./routines { at_the_gap, pole_at, reachable_stances, under_the_lettuce }
import ./rapport { Rapport }

test "the head aims at the nearest pole ahead unless it's steered to another within reach" {
  show = at_the_gap()
  expect aim(show, none) == pole_at(show, 16)
  expect aim(show, pole_at(show, 17)) == pole_at(show, 17)
  expect aim(show, pole_at(show, 18)) == pole_at(show, 16)
}

test "with nothing ahead, the head aims at its own pole" {
  show = under_the_lettuce()
  expect aim(show, none) == show.layout.lettuce
}

test "a nudge keeps to its lane over a gap, and does nothing at the edge" {
  poles = [Pole { x: 0 }, Pole { x: 80, depth: 70 }, Pole { x: 160 }]
  expect Direction.all.map(it => nudge(poles, poles[0], it))
    == [poles[0], poles[2], poles[1], poles[0]]
}

test "wherever the lion stands, the arrow keys can pick every pole within reach" {
  layout = each(Classic.all).course().layout()
  for stance in reachable_stances(layout, [8]) {
    for trust in [0, 2, 8] {
      poles = layout.poles.filter(it => leap.can_reach(stance, Rapport { trust }, it))
      for start in poles {
        var picked = Set.of([start])
        for _ in poles {
          for from in poles.filter(it => picked.has(it)) {
            for direction in Direction.all { picked.add(nudge(poles, from, direction)) }
          }
        }

        expect poles.filter(it => not picked.has(it)) == []
      }
    }
  }
}
