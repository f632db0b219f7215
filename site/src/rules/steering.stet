// Which pole the head is aiming at.
import ./leap
import ./pole { Pole }
import ./show { Show }

pub table Direction | x: Int | depth: Int {
  back              | -1     | 0
  onward            | 1      | 0
  far               | 0      | 1
  near              | 0      | -1
}

// The poles that the head can reach, including its own. The partner may still object to some.
pub fn choices(show: Show) -> List<Pole> {
  show.layout.poles.filter(it => leap.can_reach(show.stance(), show.rapport(), it))
}

// Until the player steers, the head aims at the nearest pole ahead, or at its own if there's none.
pub fn aim(show: Show, steered: Pole?) -> Pole {
  claim result == show.stance().head or choices(show).has(result)

  head = show.stance().head
  reachable = choices(show)
  if steered is some(chosen) and reachable.has(chosen) { return chosen }
  nearest_ahead(reachable, head)
}

pub fn nearest_ahead(reachable: [Pole], head: Pole) -> Pole {
  reachable.filter(it => it.x > head.x).min_by(it => head.distance_squared(it)) else head
}

// Where an arrow takes the aim. On a built course a pole can lie where every nudge passes it by.
// Left and right then stop at each column, from which up and down reach its other poles.
pub fn next_aim(poles: [Pole], from: Pole, direction: Direction) -> Pole {
  if direction.x == 0 or poles.all(it => can_nudge_to_all(poles, it)) {
    return nudge(poles, from, direction)
  }

  gap = poles.map(it => along(from, it, direction)).filter(it => it > 0).min()
  nudge(poles.filter(it => along(from, it, direction) == gap), from, direction)
}

fn can_nudge_to_all(poles: [Pole], start: Pole) -> Bool {
  var picked: List<Pole> = [start], done = 0
  while done < picked.size {
    for direction in Direction.all {
      next = nudge(poles, picked[done], direction)
      if not picked.has(next) { picked.push(next) }
    }

    done += 1
  }

  picked.size == poles.size
}

// The next pole in that direction, of which one in line is best.
fn nudge(poles: [Pole], from: Pole, direction: Direction) -> Pole {
  beyond = poles.filter(it => along(from, it, direction) > 0)
  beyond.min_by(it => 5 * from.distance_squared(it) - 4 * along(from, it, direction).pow(2))
    else from
}

fn along(from: Pole, to: Pole, direction: Direction) -> Int {
  (to.x - from.x) * direction.x + (to.depth - from.depth) * direction.depth
}
