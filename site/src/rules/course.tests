import ./leap
import ./rapport { Rapport }
import ./slow_model { next_stances, reachable_stances }

test "the first course is read from its map" {
  layout = temple.layout()
  expect layout.start == Stance(Pole { x: 80 }, Pole { x: 0 })
  expect layout.lettuce == Pole { x: 2320, height: 191 }
  expect layout.envelopes.map(it => (it.x, it.depth, it.height))
    == [(320, 70, 113), (1760, 70, 165), (800, -70, 126)]
}

test "on every course the lettuce is over the last pole, and no two poles share a spot" {
  layout = each(Classic.all).course().layout()
  expect layout.poles.all(it => it == layout.lettuce or it.x < layout.lettuce.x)
  expect Set.of(layout.poles.map(it => (it.x, it.depth))).size == layout.poles.size
}

// Stamping on the beat earns full trust and a rhythm anywhere, so the way out may count on both.
test "wherever the lion wanders, it can stamp, and there's still a way to the lettuce" {
  layout = each(Classic.all).course().layout()
  stances = reachable_stances(layout, [0, 2, 8])
  expect stances.all(it => leap.plan(layout.poles, it, Rapport {}, it.head) is :ready(_))

  var lost = stances
    .filter(it => it.head != layout.lettuce)
    .map(it => (it, next_stances(layout, it, [8], [1])))
  while lost.find_last_where(((_, ways)) => ways.any(way => not lost.any(it => it.0 == way)))
      is some(i) {
    _ = lost.remove(i)
  }

  expect lost.map(it => it.0) == []
}

test "every envelope can be reached" {
  layout = each(Classic.all).course().layout()
  heads = reachable_stances(layout, [8]).map(it => it.head)
  expect layout.envelopes.all(it => heads.has(it))
}

test "no course can be crossed without earning a great leap" {
  layout = each(Classic.all).course().layout()
  expect reachable_stances(layout, [5]).all(it => it.head != layout.lettuce)
}
