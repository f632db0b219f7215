const start = Stance(Pole { x: 80 }, Pole { x: 0 })

fn row(xs: [pole.Coordinate]) -> List<Pole> { xs.map(x => Pole { x }) }

fn lead_to(target: Pole, reach: Distance = 200, is_in_rhythm: Bool = true) -> Lead {
  Lead { stance: start, target, reach, is_in_rhythm }
}

test "in single file the partner takes the pole that the head leaves" {
  lead = lead_to(Pole { x: 160 }, is_in_rhythm: each(true, false))
  expect choose_pole(row([0, 80, 160]), lead) == Pole { x: 80 }
}

test "in rhythm the partner keeps up with a stride, and out of it they trail" {
  (poles, target) = (row([0, 80, 160, 240]), Pole { x: 240 })
  expect choose_pole(poles, lead_to(target)) == Pole { x: 160 }
  expect choose_pole(poles, lead_to(target, is_in_rhythm: false)) == Pole { x: 80 }
}

test "in rhythm the partner swerves to the same side as the head" {
  depth: pole.Coordinate = each(-70, 70)
  target = Pole { x: 160, depth }
  poles = row([0, 80]) + [Pole { x: 80, depth: -70 }, Pole { x: 80, depth: 70 }, target]
  expect choose_pole(poles, lead_to(target)) == Pole { x: 80, depth }
}

test "across a gap the partner signals unless the head leaves them a pole that they can reach" {
  poles = row([0, 80, 320, 400])
  expect choose_pole(poles, lead_to(Pole { x: 320 }, reach: 330)) is none
  expect choose_pole(poles, lead_to(Pole { x: 400 }, reach: 319)) is none
  expect choose_pole(poles, lead_to(Pole { x: 400 }, reach: 320)) == Pole { x: 320 }
}

test "the partner stays put if no other pole will do" {
  expect choose_pole(row([0, 80, 160]), lead_to(Pole { x: 160 }, reach: 50)) == Pole { x: 0 }
}

expect choose_pole([], lead_to(Pole { x: 160 })) is none

test "a trailing partner catches up when the head stamps on the spot" {
  stretched = Stance(Pole { x: 160 }, Pole { x: 0 })
  lead = Lead { stance: stretched, target: stretched.head, reach: 330, is_in_rhythm: false }
  expect choose_pole(row([240, 160, 80, 0]), lead) == Pole { x: 80 }
}

test "the partner signals rather than vault past the head, which would turn the lion round" {
  sideways = Stance(Pole { x: 0 }, Pole { x: 0, depth: 70 })
  lead = Lead { stance: sideways, target: Pole { x: 240 }, reach: 330, is_in_rhythm: true }
  expect choose_pole(row([0, 240, 320]), lead) is none
}

test "the partner lands up to 2 m behind the head and 0.8 m below them, and no further" {
  lead = lead_to(Pole { x: 400, height: 140 }, reach: 330)
  near = each(Pole { x: 200 }, Pole { x: 320, height: 60 })
  expect choose_pole([near], lead) == near
  expect choose_pole([Pole { x: 199 }, Pole { x: 320, height: 59 }], lead) is none
}
