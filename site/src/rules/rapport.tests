const start = Stance(Pole { x: 80 }, Pole { x: 0 })

test "the beat's window is a fifth of a beat to either side" {
  found =
    [1079, 1080, 1200, 1320, 1321].map(time => steadiness_of(start, Pole { x: 160 }, time, 600))
  expect found == [:early, :steady, :steady, :steady, :late]
}

test "a diagonal or a stamp is clear, and a leap straight sideways isn't" {
  expect steadiness_of(start, each(Pole { x: 160, depth: 70 }, start.head), 600, 600) == :steady
  expect steadiness_of(start, Pole { x: each(0, 80), depth: 70 }, 600, 600) == :swerved
}

test "steady steps earn a stride, then a lift, then a great leap" {
  var rapport = Rapport {}, earned = List<(Int, Bool)>()
  for _ in 0..6 {
    rapport = rapport.after(:step, :steady)
    earned.push((rapport.head_reach(), rapport.allows(:lift)))
  }

  expect earned == [(120, false), (200, false), (200, false), (200, true), (200, true), (330, true)]
}

test "each kind of move has its own effect on trust and on the streak" {
  rapport = Rapport { trust: 6, streak: 3 }
  expect rapport.after(:step, each(:early, :late)) == Rapport { trust: 5, streak: 0 }
  expect rapport.after(:step, :swerved) == Rapport { trust: 6, streak: 0 }
  expect rapport.after(:balk, none) == Rapport { trust: 6, streak: 0 }
  expect rapport.after(:peer, none) == rapport
  expect rapport.after(:lift, none) == Rapport { trust: 3, streak: 3 }
  expect rapport.after(:great_leap, :steady) == Rapport { trust: 4, streak: 4 }
}

expect Rapport { trust: 0 }.after(:step, :late).trust == 0
expect Rapport { trust: 8 }.after(:step, :steady).trust == 8
