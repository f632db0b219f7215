import test_tabs { BrowserTab, css, open_tab, role, wait }
import ../building { build, build_design, dance_it, fill_shelf, listed, poles, ruling, spot }
import ../playing { begin_dance, whereabouts }
import ../rules/design { Design }
import ../rules/sample_courses { dead_end_with_envelope }

with test_tabs

const four = Draft { name: "Four", design: Design { middle: "0000" } }

fn follow(tab: BrowserTab, address: Str) {
  tab.visit(address)
  tab.set_frame_rate(4)
  wait(100ms)
}

fn address_of(draft: Draft) -> Text { "/#{link.write(draft)}" }

test "a link shows its course in another browser, and keeping it twice lists it once" {
  set_time_limit(4m)
  name = "獅 & <b> #1 100%?"
  tab = build_design(dead_end_with_envelope)
  tab.type("Name", name)
  tab.click("Fast")
  expect ruling(tab) == "Ready"
  built = poles(tab)
  tab.click("Share")
  tab.click("Copy the link")
  expect tab.copied() == tab.value("Link") and tab.is_visible("Copied.")
  address = "/#" + (tab.value("Link").cut('#').1 else panic("the course is in the fragment"))

  other = open_tab("/", browser: "other")
  follow(other, address)
  expect other.texts(css("dialog h2")) == [name] and other.has_text(css("dialog"), "A fast drum")
  other.click(spot("near 0"))
  other.press("5")
  expect poles(other) == built and other.stored_keys(:local) == []
  other.click("Keep it")
  other.click("Close")
  expect listed(other) == [name] and other.address() == "/"

  follow(other, address)
  other.click("Keep it")
  expect other.is_visible("You already have this course.") and listed(other) == [name]
  other.click("Open it")
  expect other.value("Name") == name and poles(other) == built
  dance_it(other)
  expect whereabouts(other).starts_with("Head on middle 1,")
}

test "a link never replaces a course of the same name, and closing it saves nothing" {
  set_time_limit(2m)
  tab = build("000")
  tab.type("Name", "Four")
  before = tab.stored(:local, "courses")
  follow(tab, address_of(four))
  tab.click("Close")
  expect tab.stored(:local, "courses") == before
  follow(tab, address_of(four))
  tab.click("Keep it")
  expect tab.texts(css(".kept small")) == ["A slow drum and 3 poles", "A slow drum and 4 poles"]
}

test "a link that's cut short, or whose course isn't ready, is refused with a reason" {
  set_time_limit(2m)
  whole = address_of(four)
  tab = open_tab("/")
  for (address, reason) in [
    (whole[..whole.size - 1], "cut short"),
    (whole[..whole.size - 8], "cut short"),
    ("/#course=", "cut short"),
    (address_of(Draft { name: "Two", design: Design { middle: "00" } }), "three poles"),
    (address_of(Draft { name: "Gap", design: Design { middle: "0000..0" } }), "no way"),
  ] {
    follow(tab, address)
    expect tab.has_text(role(:alert), reason) and not tab.is_visible(role(:button, "Keep it"))
  }

  tab.click("Close")
  expect tab.stored_keys(:local) == [] and tab.is_visible("Begin the dance")
}

test "with 20 other courses, a link's can't be kept, and all 20 are as they were" {
  tab = open_tab("/")
  fill_shelf(tab, 20)
  before = tab.stored(:local, "courses")
  follow(tab, address_of(four))
  tab.click("Keep it")
  expect tab.has_text(css("dialog"), "already keeps 20 courses")
  expect tab.stored(:local, "courses") == before and listed(tab).size == 20
}

test "a link that's opened during a dance ends it" {
  tab = begin_dance()
  follow(tab, address_of(four))
  tab.press("escape")
  expect tab.is_visible("Begin the dance") and not tab.is_visible(role(:button, "Keep it"))
}
