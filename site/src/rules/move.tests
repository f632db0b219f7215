fn stance(head: pole.Coordinate, tail: pole.Coordinate) -> Stance {
  Stance(Pole { x: head }, Pole { x: tail })
}

test "in a step the head has left its pole before the partner sets off for it" {
  step = Move.leap(:step, stance(80, 0), stance(160, 80))
  early = step.feet_at(250)
  expect early.head.footing is none and early.tail.footing == Pole { x: 0 }
  late = step.feet_at(750)
  expect late.head.footing == Pole { x: 160 } and late.tail.footing is none
}

test "over a gap the dancers fly together, and are highest halfway" {
  middle = Move.leap(:great_leap, stance(80, 0), stance(400, 320)).feet_at(500)
  expect middle.head == Feet { x: 240_000, depth: 0, height: 170_000, footing: none }
  expect middle.tail == Feet { x: 160_000, depth: 0, height: 170_000, footing: none }
}

test "in a lift the partner keeps their pole and carries the head" {
  top = Move.in_place(:lift, stance(80, 0)).feet_at(500)
  expect top.head == Feet { x: 16_000, depth: 0, height: 170_000, footing: none }
  expect top.tail.footing == Pole { x: 0 }
}

test "nobody's feet move in a gesture" (progress: Share) {
  peer = Move.in_place(:peer, stance(80, 0))
  expect peer.feet_at(progress) == peer.feet_at(0)
}
