// The part of a link that holds a course. It goes after the #, so no server ever sees it.
import codec
import json
import ./shelf { Draft }

const prefix = "course="

pub fn write(draft: Draft) -> Text { prefix + codec.base64_url(json.encode(draft)) }

// A link may even be cut short within the prefix.
pub fn is_link(fragment: Str) -> Bool {
  fragment.starts_with(prefix) or (fragment != "" and prefix.starts_with(fragment))
}

// One that's cut short lacks the JSON's closing brace, so it can't pass for a shorter course.
pub fn read(fragment: Str) -> Draft? {
  bytes = try codec.from_base64_exact(try fragment.strip_prefix(prefix), codec.base64_url_safe)
  json.try_decode<Draft>(try bytes.utf8())
}

// A link gives exactly the course that was shared.
pub proof fn reads_back(draft: Draft) {
  claim is_link(write(draft)) and read(write(draft)) == draft
}
