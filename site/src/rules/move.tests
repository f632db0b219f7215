fn stance(head: pole.Coordinate, tail: pole.Coordinate) -> Stance {
  Stance(Pole { x: head }, Pole { x: tail })
}

test "in a step the head has left its pole before the partner sets off for it" {
  step = Move.leap(:step, stance(80, 0), stance(160, 80))
  early = step.feet_at(250)
  expect early.head.footing is none and early.tail.footing == Pole { x: 0 }
  late = step.feet_at(750)
  expect late.head.footing == Pole { x: 160 } and late.tail.footing is none
}

test "over a gap the dancers fly together, and are highest halfway" {
  middle = Move.leap(:great_leap, stance(80, 0), stance(400, 320)).feet_at(500)
  expect middle.head == Feet { x: 240_000, depth: 0, height: 170_000, footing: none }
  expect middle.tail == Feet { x: 160_000, depth: 0, height: 170_000, footing: none }
}

test "in a lift the partner keeps their pole and carries the head" {
  top = Move.in_place(:lift, stance(80, 0)).feet_at(500)
  expect top.head == Feet { x: 16_000, depth: 0, height: 170_000, footing: none }
  expect top.tail.footing == Pole { x: 0 }
}

test "nobody's feet move in a gesture" (progress: Share) {
  peer = Move.in_place(:peer, stance(80, 0))
  expect peer.feet_at(progress) == peer.feet_at(0)
}

test "in the widest and steepest stance, no leap or lift stretches the costume past 2.5 m" {
  stairs = [0, 1, 2].map(step => Pole { x: 200 * step, height: 100 + 80 * step })
  (low, high) = (Stance(stairs[1], stairs[0]), Stance(stairs[2], stairs[1]))
  swung = Stance(Pole { x: 0, depth: 200, height: 180 }, stairs[0])
  moves =
    [low, high, swung].map(to => Move.leap(:great_leap, low, to)) + [Move.in_place(:lift, low)]
  for move in moves {
    for progress in 0..=1000 {
      Pair { head, tail } = move.feet_at(progress)
      gaps = [head.x - tail.x, head.depth - tail.depth, head.height - tail.height]
      expect F64(gaps.sum(it => it * it)).sqrt() / 100_000.0 <= 2.5
    }
  }
}
