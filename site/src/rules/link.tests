import ./design { Design }
import ./sample_courses { dead_end_with_envelope, strewn }

const odd = Draft {
  name: "獅 & <b> #1 100%?",
  design: Design { ..dead_end_with_envelope, drum: :fast },
}

// Links outlive the page that wrote them, so this one must always open.
test "a link from this version gives its course" {
  expect read(
    "course=eyJuYW1lIjoi542FICYgPGI-ICMxIDEwMCU_IiwiZGVzaWduIjp7ImRydW0iOiJmYXN0IiwiZmFyIjoiLi40LmouOS45IiwibWlkZGxlIjoiMDAwMDAwMC4uOTkiLCJuZWFyIjoiIn19"
  ) == odd
}

test "a link has only characters that need no escaping" {
  expect write(odd)[prefix.size..].bytes
    .all(it => it is 'a'..='z' | 'A'..='Z' | '0'..='9' | '-' | '_')
}

test "however much is cut from its end, a link is still seen as one, and is refused" (
  name: shelf.Name,
  seed: u64,
) {
  for draft in [odd, Draft { name, design: strewn(seed, 20) }] {
    whole = write(draft)
    expect read(whole) == draft
    for size in 1..whole.size {
      expect is_link(whole[..size]) and read(whole[..size]) is none
    }
  }
}

test "a link that breaks a course's limits is refused" {
  text = each(
    `{"name":"","design":{"middle":"0000"}}`,
    `{"name":"1234567890123456789012345","design":{"middle":"0000"}}`,
    `{"name":"A","design":{"middle":"000k"}}`,
    `{"name":"A","design":{"middle":"0000","drum":"mad"}}`,
    `{"name":"A","design":{"middle":"` + "0".repeat(61) + `"}}`,
    `[]`,
  )
  expect read(prefix + codec.base64_url(text)) is none
  expect read(prefix + codec.base64_url(`{"name":"A","design":{"middle":"0000"}}`)) is not none
}

expect not is_link("") and not is_link("top")
