// The quickest way to the lettuce from each situation that a survey has reached.
import ./pole { Pole, Stance }
import ./situations {
  rapport_count, rapport_in, rapports, situation_count, situation_with, stance_count, stance_in,
}
import ./survey { Action, Edge, Survey, head_in }

// A route's cost counts its stumbles, then its beats, and then the moves that aren't plain.
const beat_cost = 1000
const stumble_cost = 10_000 * beat_cost

// No route goes through a situation twice, so none costs this much.
const no_route = 2 * stumble_cost * situation_count

fn cost_of(edge: Edge) -> Int {
  (if edge.action == :stumble { stumble_cost } else { 0 })
    + edge.beats * beat_cost
    + (if edge.is_plain { 0 } else { 1 })
}

// It begins with that action, which leads to the `next` situation. `rearmost` is the head's lowest
// x until the lift that wins.
pub data Route { action: Action, next: Int, cost: Int, rearmost: Int }

pub fn Route.beats(self) -> Int { @cost % stumble_cost / beat_cost }
pub fn Route.is_on_beat(self) -> Bool { @cost < stumble_cost }

// Works back from the lifts that win. A situation has no route if the lion is stuck in it.
pub fn find_routes(surveyed: Survey, lettuce: Pole) -> List<Route?> {
  var routes: List<Route?> = List.filled(situation_count, none)

  // The lowest cost so far. Nothing is lower than 0, so what wasn't reached never gets a route.
  var costs = surveyed.is_reached.map(it => if it { no_route } else { 0 })
  for situation, is_reached in surveyed.is_reached {
    if is_reached
        and head_in(situation, surveyed.stances) == lettuce
        and rapports[rapport_in(situation)].allows(:lift) {
      costs[situation] = 0
      routes[situation] = Route { action: :lift, next: situation, cost: 0, rearmost: lettuce.x }
    }
  }

  var arrivals = List.filled_by(stance_count, _ => List<Edge>())
  for departures in surveyed.edges {
    for edge in departures { arrivals[edge.to].push(edge) }
  }

  spread(edit routes, edit costs, arrivals, surveyed.stances)

  // A stumble is only worth it where nothing else wins, so those stances are tried again with them.
  is_doubtful = costs.chunks(rapport_count).map(it => it.has(no_route))
  for edit into in arrivals {
    into.retain(it => is_doubtful[it.from])
    into += into.filter_map(it => Edge { ..it, action: :stumble, effect: try it.off_beat })
  }

  spread(edit routes, edit costs, arrivals, surveyed.stances)
  routes
}

// Extends the routes so far back along those edges, cheapest first.
fn spread(edit routes: [Route?], edit costs: [Int], arrivals: [List<Edge>], stances: [Stance?]) {
  var waiting = Heap<(Int, Int)>()
  for situation, route in routes {
    if route is some(known) and not arrivals[stance_in(situation)].is_empty() {
      waiting.push((known.cost, situation), (a, b) => a.0 < b.0)
    }
  }

  while waiting.pop((a, b) => a.0 < b.0) is some((cost, next)) {
    if costs[next] < cost { continue }
    onward = copy routes[next] else panic("it has a route")
    for edge in arrivals[stance_in(next)] {
      total = cost + cost_of(edge)
      for rapport in edge.effect.before[rapport_in(next)] {
        from = situation_with(edge.from, rapport)
        if costs[from] <= total or not edge.allows(rapport) { continue }
        costs[from] = total
        rearmost = min(onward.rearmost, head_in(from, stances).x)
        routes[from] = Route { action: edge.action, next, cost: total, rearmost }
        waiting.push((total, from), (a, b) => a.0 < b.0)
      }
    }
  }
}
