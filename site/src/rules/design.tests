test "a design is read from its lanes" {
  design = Design { far: "..c", middle: "09", near: ".j" }
  expect design.poles().map(it => (it.x, it.depth, it.height))
    == [(160, 70, 126), (0, 0, 100), (80, 0, 217), (80, -70, 217)]
  expect design.envelopes().map(it => Spot.of(it).name()) == ["far 2", "near 1"]
}

test "a lane has at most 60 spots, and one spelling" {
  expect Row.of("0".repeat(60)) is not none and Row.of("") is not none
  expect Row.of(each("0".repeat(61), "0.", "k", "0 0", "獅")) is none
}

test "each spot holds what was last put there" (edits: List<(Spot, Post?)>) {
  var design = Design {}, model = Map<Spot, Post?>()
  for (spot, post) in edits {
    design.put(spot, post)
    model[spot] = post
  }

  expect model.all((spot, post) => design.at(spot) == post)
  expect design.poles().size == model.count((_, post) => post is not none)

  for (spot, _) in edits { design.put(spot, none) }
  expect design == Design {}
}
