test "the partner can leap 2 m, and 3.3 m once a great leap has been earned" {
  (trust, reach) = each((0, 200), (5, 200), (6, 330), (8, 330))
  stance = Stance(Pole { x: 200 }, Pole { x: 0 })
  target = Pole { x: reach + 100 }
  (furthest, too_far) = (Pole { x: reach }, Pole { x: reach + 1 })
  expect plan([furthest, target], stance, Rapport { trust }, target) is :ready(leap)
    and leap.to.tail == furthest
  expect plan([too_far, target], stance, Rapport { trust }, target) == :no_footing
}

test "the head can leap 1.2 m, then 2 m, and then 3.3 m" {
  (trust, reach) = each((1, 120), (2, 200), (5, 200), (6, 330), (8, 330))
  stance = Stance(Pole { x: 0 }, Pole { x: -80 })
  expect can_reach(stance, Rapport { trust }, Pole { x: reach })
  expect not can_reach(stance, Rapport { trust }, Pole { x: reach + 1 })
}
