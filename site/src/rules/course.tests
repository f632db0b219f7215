import ./leap
import ./rapport { Rapport, Trust }

// The stances that one leap can lead to, with any of these amounts of trust.
fn next_stances(layout: Layout, stance: Stance, trusts: [Trust], streaks: [Int]) -> List<Stance> {
  var found = List<Stance>()
  for target in layout.poles.filter(it => (it.x - stance.head.x).abs() < 400) {
    for trust in trusts {
      for streak in streaks {
        plan = leap.plan(layout.poles, stance, Rapport { trust, streak }, target)
        if plan is :ready(move) and not found.has(move.to) { found.push(move.to) }
      }
    }
  }

  found
}

fn reachable_stances(layout: Layout, trusts: [Trust]) -> List<Stance> {
  var found: List<Stance> = [layout.start], done = 0
  while done < found.size {
    for next in next_stances(layout, found[done], trusts, [0, 1]) {
      if not found.has(next) { found.push(next) }
    }

    done += 1
  }

  found
}

test "the first course is read from its map" {
  layout = Course.temple.layout()
  expect layout.start == Stance(Pole { x: 80 }, Pole { x: 0 })
  expect layout.lettuce == Pole { x: 2320, height: 191 }
  expect layout.envelopes.map(it => (it.x, it.depth, it.height))
    == [(320, 70, 113), (1760, 70, 165), (800, -70, 126)]
}

// Stamping on the beat earns full trust and a rhythm anywhere, so the way out may count on both.
test "wherever the lion wanders, it can stamp, and there's still a way to the lettuce" {
  layout = each(Course.all).layout()
  stances = reachable_stances(layout, [0, 2, 8])
  expect stances.all(it => leap.plan(layout.poles, it, Rapport {}, it.head) is :ready(_))

  var lost = stances
    .filter(it => it.head != layout.lettuce)
    .map(it => (it, next_stances(layout, it, [8], [1])))
  while lost.find_last_where(((_, ways)) => ways.any(way => not lost.any(it => it.0 == way)))
      is some(i) {
    _ = lost.remove(i)
  }

  expect lost.map(it => it.0) == []
}

test "every envelope can be reached" {
  layout = each(Course.all).layout()
  heads = reachable_stances(layout, [8]).map(it => it.head)
  expect layout.envelopes.all(it => heads.has(it))
}

test "no course can be crossed without earning a great leap" {
  layout = each(Course.all).layout()
  expect reachable_stances(layout, [5]).all(it => it.head != layout.lettuce)
}
