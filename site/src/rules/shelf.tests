const four = Draft { name: "Four", design: Design { middle: "0000" } }
const won = Best { applause: 580, stars: 1 }

fn shelf_with_a_best() -> Shelf {
  var shelf = Shelf()
  expect shelf.add(four) == 1
  shelf.enter(1, four.design, won)
  shelf
}

test "a name has 1 to 24 characters, however many bytes they take" {
  expect Name.of(each("a", " a ", "獅".repeat(24), "🦁".repeat(24))) is not none
  expect Name.of(each("", "   ", "a".repeat(25), "獅".repeat(25))) is none
}

test "a copy's name is cut to fit" {
  expect copy_of("Temple Courtyard", Design {}).name == "Copy of Temple Courtyard"
  expect copy_of("獅".repeat(24), Design {}).name == "Copy of " + "獅".repeat(16)
}

test "a 21st course is refused, until one is deleted, and its id isn't used again" {
  var shelf = Shelf()
  for id in 1..=20 { expect shelf.add(four) == id }

  expect shelf.add(four) is none
  shelf.remove(20)
  shelf.remove(2)
  expect shelf.add(four) == 21 and shelf.courses.keys()[..3] == [1, 3, 4]
}

test "renaming keeps the best, and changing a pole, an envelope or the drum clears it" {
  var shelf = shelf_with_a_best()
  shelf.revise(1, Kept { draft: Draft { ..four, name: "Other" } })
  expect shelf.courses.get(1)?.best == won

  design = each(
    Design { middle: "0010" },
    Design { middle: "00a0" },
    Design { middle: "0000", drum: :fast },
  )
  shelf.revise(1, Kept { draft: Draft { ..four, design } })
  expect shelf.courses.get(1) == Kept { draft: Draft { ..four, design } }
}

test "only a better dance of the same design is entered" {
  var shelf = shelf_with_a_best()
  shelf.enter(1, four.design, Best { applause: 570, stars: 1 })
  shelf.enter(1, Design { middle: "000" }, Best { applause: 900, stars: 3 })
  shelf.enter(2, four.design, Best { applause: 900, stars: 3 })
  expect shelf == shelf_with_a_best()
}

test "keeping adds a course unless its name, drum and plan are all here already" {
  var shelf = shelf_with_a_best()
  expect shelf.keep(four) == :already_kept(1) and shelf == shelf_with_a_best()
  other = each(Draft { ..four, name: "four" }, Draft { ..four, design: Design { middle: "000a" } })
  expect shelf.keep(other) == :added(2) and shelf.courses.get(1)?.best == won
}
