import ../rules/course { Classic }

test "on every course, a press down the middle of a pole means it, or one in a nearer lane" {
  poles = each(Classic.all).course().layout().poles
  for pole in poles {
    expect pole_meant(poles, top_of(pole).point()) == pole
    for down in 0..=pole.height {
      meant = pole_meant(poles, top_of(pole).point() + at(0.0, F64(down))) else panic("it's a pole")
      expect meant == pole or (meant.depth < pole.depth and (meant.x - pole.x).abs() <= 80)
    }
  }
}

test "a press beside two poles means the one whose top is nearer, however near the other's post" {
  poles = [Pole { x: 0, height: 200 }, Pole { x: 80, height: 100 }]
  expect pole_meant(poles, at(6.0, -100.0)) == poles[1]
  expect pole_meant(poles, at(5.0, -100.0)) == poles[0]
  expect pole_meant(poles, at(-6.0, -100.0)) is none
}
