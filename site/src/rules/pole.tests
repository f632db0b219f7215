test "a pole is within a distance up to its very end, and no further" {
  expect Pole { x: 0 }.is_within(100, Pole { x: 80, depth: 60 })
  expect not Pole { x: 0 }.is_within(100, Pole { x: 80, depth: 61 })
}

test "a pole that's too far above or below isn't within any distance" {
  expect Pole { x: 0 }.is_within(500, Pole { x: 80, height: 180 })
  expect not Pole { x: 0 }.is_within(500, Pole { x: 80, height: each(19, 181) })
}

test "the partner blocks the way straight back, but not the way round" {
  stance = Stance(Pole { x: 80 }, Pole { x: 0 })
  expect stance.is_blocked(Pole { x: 0 }) and stance.is_blocked(Pole { x: -80, depth: 70 })
  expect not stance.is_blocked(Pole { x: 0, depth: 70 }) and not stance.is_blocked(Pole { x: 160 })
}
