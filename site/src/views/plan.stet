// A course from above, with a button for each spot.
import ../builder { Tool }
import ../keys
import ../rules/design { Design, Lane, Level, Spot, column_count }

// How many columns Page Up and Page Down move by.
const page_length = 10

pub fn id_of(spot: Spot) -> HtmlName { "spot-{spot.lane.name}-{spot.column}" }

pub fn go_to(spot: Spot) {
  Window.focus(id_of(spot))
  Window.scroll_into_view(id_of(spot))
}

// The spots that the dancers start on, and the one under the lettuce.
fn roles_in(design: Design) -> Map<Spot, Text> {
  middle = design.middle_poles().map(it => Spot.of(it))
  var roles = Map<Spot, Text>()
  if middle.last() is some(last) { roles[last] = "lettuce" }
  if middle.get(1) is some(second) { roles[second] = "head" }
  if middle.first() is some(first) { roles[first] = "partner" }

  roles
}

// A spot only changes at a click, which a finger that scrolls doesn't make.
pub view Plan(
  design: Design,
  cursor: Spot,
  marked: List<Spot>,
  on.press: Spot,
  on.move: Spot,
  on.apply: Tool,
) {
  live roles = roles_in(design)

  fn hear(event: KeyEvent) {
    if event.ctrl or event.meta or event.alt { return }
    if spot_after(cursor, event.key) is some(next) {
      on.move(next)
      go_to(next)
    } else {
      on.apply(tool_for(keys.in_latin(event).key) else return)
    }

    event.prevent_default()
  }

  <div class="plan" role="grid" aria-label="Plan" on.keydown={hear(event)}>
    <div class="ruler" aria-hidden="true">
      <b></b>
      for column in 0..column_count { <span>{column}</span> }
    </div>
    for lane in Lane.all {
      <div role="row">
        <b role="rowheader">{lane.name}</b>
        for column in 0..column_count {
          spot = Spot { lane, column }
          <SpotButton
            spot={spot}
            post={design.at(spot)}
            part={@roles.get(spot)}
            is_marked={marked.has(spot)}
            tabindex={if spot == cursor { 0 } else { -1 }}
            on.focus={on.move(spot)}
            on.click={on.press(spot)}
          />
        }
      </div>
    }
  </div>
}

view SpotButton(spot: Spot, post: design.Post?, part: Text?, is_marked: Bool, ...button) {
  live has_envelope = post?.has_envelope else false
  live words = [
    some(spot.name()),
    post.map(it => "height {it.level}") else "empty",
    if @has_envelope { "envelope" } else { none },
    part,
    if is_marked { "marked" } else { none },
  ].filter_map(it => it)

  <button
    type="button"
    role="gridcell"
    id={id_of(spot)}
    class="plain spot"
    class.has-envelope={@has_envelope}
    class.marked={is_marked}
    aria-label={@words.join(", ")}
    ...
  >
    if post is some(found) {
      <span style.background-color="hsl({14 + 4 * found.level} 85% {58 + 3 * found.level}%)">
        {found.level}
      </span>
    }
    if part is some(name) { <small>{name}</small> }
  </button>
}

fn spot_after(from: Spot, key: Str) -> Spot? {
  (down, along) = match key {
    "ArrowUp" => (-1, 0)
    "ArrowDown" => (1, 0)
    "ArrowLeft" => (0, -1)
    "ArrowRight" => (0, 1)
    "PageUp" => (0, -page_length)
    "PageDown" => (0, page_length)
    "Home" => (0, -column_count)
    "End" => (0, column_count)
    else => return none
  }

  Spot {
    lane: Lane.all.get(Int(from.lane) + down) else from.lane,
    column: (from.column + along).clamp(0, column_count - 1),
  }
}

fn tool_for(key: Str) -> Tool? {
  match key {
    "e" | "E" => :envelope
    "t" | "T" => :trial
    "Delete" | "Backspace" | "." => :erase
    else => :height(try Level.of(try key.parse_digits(10)))
  }
}
