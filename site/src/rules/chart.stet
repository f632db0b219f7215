// Everywhere that the rules let the lion go on a course, and the quickest way to the lettuce from
// each place. The search asks the rules themselves where each leap lands, and what it does to the
// trust.
import ./course { Layout }
import ./design { Spot, column_count, column_spacing }
import ./leap
import ./move { Kind, Move }
import ./pole { Pole, Stance, widest_stance }
import ./rapport { Rapport, Steadiness, full_trust, great_reach, stride_reach, trust_needed }
import ./steering

// A stumble is a leap off the beat. That or a lift lowers the trust, and a rest breaks the rhythm,
// all of which can change the pole that the partner takes.
pub type Action = leap | stumble | rest | lift

// The quickest way from somewhere. It begins with that action, after which the head is on `target`.
// `beats` is how many pass before the lift that wins, and `rearmost` is the head's lowest x until
// then.
pub data Way { action: Action, target: Pole, beats: Int, is_on_beat: Bool, rearmost: Int }

// Where the lion can go next depends only on its situation: its stance, its trust and whether it
// has a rhythm. A full course has some 30,000 situations, so they go by number.
const rapport_count = 2 * (full_trust + 1)

// The partner is in one of three lanes, and within two columns of the head.
const stance_count = column_count * 3 * 15

const rapports = List.filled_by(rapport_count, it => Rapport { trust: it / 2, streak: it % 2 })

fn rapport_number(rapport: Rapport) -> Int { 2 * rapport.trust + min(rapport.streak, 1) }

fn stance_number(stance: Stance) -> Int {
  (head, tail) = (Spot.of(stance.head), Spot.of(stance.tail))
  (head.column * 3 + Int(head.lane)) * 15 + (tail.column - head.column + 2) * 3 + Int(tail.lane)
}

fn situation(stance: Stance, rapport: Rapport) -> Int {
  stance_number(stance) * rapport_count + rapport_number(rapport)
}

// A way's cost counts its stumbles, then its beats, and then the moves that need steering.
const beat_cost = 1000
const stumble_cost = 10_000 * beat_cost

// No way goes through a situation twice, so none costs this much.
const no_route = 2 * stumble_cost * stance_count * rapport_count

data Route { action: Action, next: Int, cost: Int, rearmost: Int }

// It has a stance for each number that the lion can get to, and a route for each such situation in
// which it isn't stuck.
pub type Chart { stances: List<Stance?>, routes: List<Route?> }

pub fn Chart.new(layout: Layout, beat: Int) -> Chart {
  var chart = Chart {
    stances: List.filled(stance_count, none),
    routes: List.filled(stance_count * rapport_count, none),
  }

  (links, is_reached) = chart.explore(layout, beat)
  chart.find_routes(links, is_reached, layout.lettuce)
  chart
}

// It's none if the lion is stuck.
pub fn Chart.way(self, stance: Stance, rapport: Rapport) -> Way? {
  Route { action, next, cost, rearmost } = try @routes[situation(stance, rapport)]
  beats = cost % stumble_cost / beat_cost
  Way { action, target: @head_in(next), beats, is_on_beat: cost < stumble_cost, rearmost }
}

// The poles that the head can land on.
pub fn Chart.landings(self) -> List<Pole> { Set.of(@stances.filter_map(it => it?.head)).keys() }

fn Chart.head_in(self, number: Int) -> Pole {
  @stances[number / rapport_count]?.head else panic("that situation wasn't reached")
}

// How many beats after a move on the beat the next can be made, once this one has ended.
fn beats_for(kind: Kind, beat: Int) -> Int { kind.milliseconds / beat + 1 }

// What a move does to the rapport. For each rapport's number, `after` has the one that it becomes,
// and `before` has those that become it.
data Effect { after: List<Int>, before: List<List<Int>> }

fn Effect.new(change: fn(Rapport) -> Rapport) -> Effect {
  after = rapports.map(it => rapport_number(change(it)))
  numbers = List.filled_by(rapport_count, it => it)
  Effect { after, before: numbers.map(to => numbers.filter(from => after[from] == to)) }
}

// The rest and the lift come first, and then each kind of leap with each steadiness.
const effects = [Effect(it => Rapport { ..it, streak: 0 }), Effect(it => it.after(:lift, none))]
  + Kind.all.flat_map(
    kind => Steadiness.all.map(steadiness => Effect(it => it.after(kind, steadiness)))
  )

const rest_effect = 0
const lift_effect = 1

fn leap_effect(kind: Kind, steadiness: Steadiness) -> Int {
  2 + Int(kind) * Steadiness.all.size + Int(steadiness)
}

// A set of rapports, with a bit for each number.
fn rapports_where(test: fn(Rapport) -> Bool) -> u32 {
  u32(rapports.filter(test).sum(it => 1 << rapport_number(it)))
}

// A move between two numbered stances, which goes like this with any of the `allowed` rapports. If
// it's a leap, it has another effect off the beat.
data Link {
  from: Int,
  to: Int,
  allowed: u32,
  action: Action,
  effect: Int,
  off_beat: Int? = none,
  cost: Int,
}

fn Link.allows(self, number: Int) -> Bool { (@allowed >> number) & 1 == 1 }

// Returns the links from each stance, and which situations they lead to from the start.
fn Chart.explore(edit self, layout: Layout, beat: Int) -> (List<List<Link>>, List<Bool>) {
  // The partner lands within the widest stance of the head, so no other pole matters to a leap.
  around = List.filled_by(column_count, column => {
    layout.poles.filter(it => (it.x - column * column_spacing).abs() <= widest_stance)
  })

  var links = List.filled_by(stance_count, _ => List<Link>())
  var found: List<Stance?> = List.filled(stance_count, none)
  var is_reached = List.filled(@routes.size, false), waiting = List<Int>()
  found[stance_number(layout.start)] = layout.start
  reach(situation(layout.start, Rapport {}), edit is_reached, edit waiting)
  while waiting.pop() is some(from) {
    (here, rapport) = (from / rapport_count, from % rapport_count)
    if @stances[here] is none {
      stance = copy found[here] else panic("a link leads there")
      @stances[here] = stance
      links[here] = pauses(stance, layout, beat) + leaps(stance, layout, around, beat, edit found)
    }

    for link in links[here] {
      if not link.allows(rapport) { continue }
      to = link.to * rapport_count
      reach(to + effects[link.effect].after[rapport], edit is_reached, edit waiting)
      if link.off_beat is some(effect) {
        reach(to + effects[effect].after[rapport], edit is_reached, edit waiting)
      }
    }
  }

  (links, is_reached)
}

fn reach(number: Int, edit is_reached: [Bool], edit waiting: List<Int>) {
  if not is_reached[number] { waiting.push(number) }
  is_reached[number] = true
}

const in_rhythm = rapports_where(it => it.streak > 0)
const out_of_rhythm = rapports_where(it => it.streak == 0)
const far_reaching = rapports_where(it => it.partner_reach() > stride_reach)
const allowing = Kind.all.map(kind => rapports_where(it => it.allows(kind)))

// A gesture changes nothing, and a balk does just what a rest does, so neither needs a link.
fn pauses(stance: Stance, layout: Layout, beat: Int) -> List<Link> {
  here = stance_number(stance)

  // The rhythm is lost two beats after a move ends, which is in time for a move on the second beat.
  rest = Link {
    from: here,
    to: here,
    allowed: in_rhythm,
    action: :rest,
    effect: rest_effect,
    cost: 2 * beat_cost + 1,
  }

  if stance.head == layout.lettuce { return [rest] }

  cost = beats_for(:lift, beat) * beat_cost + 1
  [
    rest,
    Link { ..rest, allowed: allowing[Int(Kind.lift)], action: :lift, effect: lift_effect, cost },
  ]
}

// Also notes each stance that they lead to, in `found`.
fn leaps(
  stance: Stance,
  layout: Layout,
  around: [List<Pole>],
  beat: Int,
  edit found: [Stance?],
) -> List<Link> {
  from = stance_number(stance)
  bold = Rapport { trust: full_trust }
  targets = layout.poles.filter(
    it => (it.x - stance.head.x).abs() <= great_reach and leap.can_reach(stance, bold, it)
  )
  unsteered = steering.nearest_ahead(targets, stance.head)
  var links = List<Link>()
  for target in targets {
    steadiness: Steadiness = if stance.is_sharp_turn(target) { :swerved } else { :steady }
    each_landing(around[target.x / column_spacing], stance, target, (made, allowed) => {
      to = stance_number(made.to)
      if edit links.last() is some(link) and link.to == to {
        link.allowed |= allowed
        return
      }

      if found[to] is none { found[to] = made.to }
      (effect, off_beat) = (leap_effect(made.kind, steadiness), leap_effect(made.kind, :late))
      cost = beats_for(made.kind, beat) * beat_cost + (if target == unsteered { 0 } else { 1 })
      links.push(Link { from, to, allowed, action: :leap, effect, off_beat, cost })
    })
  }

  links
}

// Calls `visit` with each way that the leap can land, and the rapports that make it land so. The
// partner goes only by the rhythm and their reach, and with less reach takes the same pole if they
// can.
fn each_landing(poles: [Pole], stance: Stance, target: Pole, visit: fn(Move, u32)) {
  for streak in 0..=1 {
    :ready(bold) =
      leap.plan(poles, stance, Rapport { trust: full_trust, streak }, target) else return
    allowed = allowing[Int(bold.kind)] & (if streak > 0 { in_rhythm } else { out_of_rhythm })
    if bold.kind == :great_leap or stance.tail.is_within(stride_reach, bold.to.tail) {
      visit(bold, allowed)
      continue
    }

    visit(bold, allowed & far_reaching)
    wary = Rapport { trust: trust_needed(:stride), streak }
    if leap.plan(poles, stance, wary, target) is :ready(made) {
      visit(made, allowed & ~far_reaching)
    }
  }
}

// Works back from the lifts that win.
fn Chart.find_routes(edit self, links: [List<Link>], is_reached: [Bool], lettuce: Pole) {
  // The lowest cost so far. Nothing is lower than 0, so what wasn't reached never gets a route.
  var costs = is_reached.map(it => if it { no_route } else { 0 })
  for number, is_found in is_reached {
    if is_found and @head_in(number) == lettuce and rapports[number % rapport_count].allows(:lift) {
      costs[number] = 0
      @routes[number] = Route { action: :lift, next: number, cost: 0, rearmost: lettuce.x }
    }
  }

  var arrivals = List.filled_by(stance_count, _ => List<Link>())
  for departures in links {
    for link in departures { arrivals[link.to].push(link) }
  }

  @spread(arrivals, edit costs)

  // A stumble is only worth it where nothing else wins, so those stances are tried again with them.
  is_doubtful = costs.chunks(rapport_count).map(it => it.has(no_route))
  for edit into in arrivals {
    into.retain(it => is_doubtful[it.from])
    into += into.filter_map(it => {
      Link { ..it, action: :stumble, effect: try it.off_beat, cost: it.cost + stumble_cost }
    })
  }

  @spread(arrivals, edit costs)
}

// Extends the routes so far back along those links, cheapest first.
fn Chart.spread(edit self, arrivals: [List<Link>], edit costs: [Int]) {
  var waiting = Heap<(Int, Int)>()
  for number, route in @routes {
    if route is some(known) and not arrivals[number / rapport_count].is_empty() {
      waiting.push((known.cost, number), (a, b) => a.0 < b.0)
    }
  }

  while waiting.pop((a, b) => a.0 < b.0) is some((cost, next)) {
    if costs[next] < cost { continue }
    onward = copy @routes[next] else panic("it has a route")
    for link in arrivals[next / rapport_count] {
      total = cost + link.cost
      for rapport in effects[link.effect].before[next % rapport_count] {
        from = link.from * rapport_count + rapport
        if costs[from] <= total or not link.allows(rapport) { continue }
        costs[from] = total
        rearmost = min(onward.rearmost, @head_in(from).x)
        @routes[from] = Route { action: link.action, next, cost: total, rearmost }
        waiting.push((total, from), (a, b) => a.0 < b.0)
      }
    }
  }
}
