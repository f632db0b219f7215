// Everywhere that the rules let the lion go on a course, and the quickest way to the lettuce from
// each place. The search asks the rules themselves where each leap lands, and what it does to the
// trust.
import ./course { Layout }
import ./design { Spot, column_count, column_spacing }
import ./leap
import ./move { Kind }
import ./pole { Pole, Stance, widest_stance }
import ./rapport { Rapport, Verdict, full_trust, great_reach, trust_needed }
import ./steering

// A stumble is a leap off the beat. That or a lift lowers the trust, and a rest breaks the rhythm,
// all of which can change the pole that the partner takes.
pub type Action = leap | stumble | rest | lift

// The quickest way from somewhere. It begins with that action, after which the head is on `target`.
// `beats` is how many pass before the lift that wins, and `rearmost` is the head's lowest x until
// then.
pub data Way { action: Action, target: Pole, beats: Int, is_on_beat: Bool, rearmost: Int }

// Where the lion can go next depends only on its situation: its stance, its trust and whether it
// has a rhythm. A full course has some 30,000 situations, so they go by number.
const rapport_count = 2 * (full_trust + 1)

// The partner is in one of three lanes, and within two columns of the head.
const stance_count = column_count * 3 * 15

const rapports = List.filled_by(rapport_count, it => Rapport { trust: it / 2, streak: it % 2 })

fn rapport_number(rapport: Rapport) -> Int { 2 * rapport.trust + min(rapport.streak, 1) }

fn stance_number(stance: Stance) -> Int {
  (head, tail) = (Spot.of(stance.head), Spot.of(stance.tail))
  (head.column * 3 + Int(head.lane)) * 15 + (tail.column - head.column + 2) * 3 + Int(tail.lane)
}

fn situation(stance: Stance, rapport: Rapport) -> Int {
  stance_number(stance) * rapport_count + rapport_number(rapport)
}

// A way's cost counts its stumbles, then its beats, and then the moves that need steering.
const beat_cost = 1000
const stumble_cost = 10_000 * beat_cost

// No way goes through a situation twice, so none costs this much.
const no_route = 2 * stumble_cost * stance_count * rapport_count

data Route { action: Action, next: Int, cost: Int, rearmost: Int }

// It has a stance for each number that the lion can get to, and a route for each such situation in
// which it isn't stuck.
pub type Chart { stances: List<Stance?>, routes: List<Route?> }

pub fn Chart.new(layout: Layout, beat: Int) -> Chart {
  var chart = Chart {
    stances: List.filled(stance_count, none),
    routes: List.filled(stance_count * rapport_count, none),
  }

  (links, is_reached) = chart.explore(layout, beat)
  chart.find_routes(links, is_reached, layout.lettuce)
  chart
}

// It's none if the lion is stuck.
pub fn Chart.way(self, stance: Stance, rapport: Rapport) -> Way? {
  Route { action, next, cost, rearmost } = try @routes[situation(stance, rapport)]
  beats = cost % stumble_cost / beat_cost
  Way { action, target: @head_in(next), beats, is_on_beat: cost < stumble_cost, rearmost }
}

// The poles that the head can land on.
pub fn Chart.landings(self) -> List<Pole> { Set.of(@stances.filter_map(it => it?.head)).keys() }

fn Chart.head_in(self, number: Int) -> Pole {
  @stances[number / rapport_count]?.head else panic("that situation wasn't reached")
}

// How many beats after a move on the beat the next can be made, once this one has ended.
pub fn beats_for(kind: Kind, beat: Int) -> Int { kind.milliseconds / beat + 1 }

// What a move does to the rapport. For each rapport's number, `after` has the one that it becomes,
// and `before` has those that become it.
data Effect { after: List<Int>, before: List<List<Int>> }

fn Effect.new(change: fn(Rapport) -> Rapport) -> Effect {
  after = rapports.map(it => rapport_number(change(it)))
  numbers = List.filled_by(rapport_count, it => it)
  Effect { after, before: numbers.map(to => numbers.filter(from => after[from] == to)) }
}

// The rest and the lift come first, and then each kind of leap with each verdict.
const effects = [Effect(it => Rapport { ..it, streak: 0 }), Effect(it => it.after(:lift, none))]
  + Kind.all.flat_map(kind => Verdict.all.map(verdict => Effect(it => it.after(kind, verdict))))

const rest_effect = 0
const lift_effect = 1

fn leap_effect(kind: Kind, verdict: Verdict) -> Int {
  2 + Int(kind) * Verdict.all.size + Int(verdict)
}

// A set of rapports, with a bit for each number.
fn rapports_where(test: fn(Rapport) -> Bool) -> u32 {
  u32(rapports.filter(test).sum(it => 1 << rapport_number(it)))
}

// A move between two numbered stances, which goes like this with any of the `allowed` rapports.
data Link { from: Int, to: Int, allowed: u32, action: Action, effect: Int, cost: Int }

fn Link.allows(self, number: Int) -> Bool { (@allowed >> number) & 1 == 1 }

// Returns the links from each stance, and which situations they lead to from the start.
fn Chart.explore(edit self, layout: Layout, beat: Int) -> (List<List<Link>>, List<Bool>) {
  // The partner lands within the widest stance of the head, so no other pole matters to a leap.
  around = List.filled_by(column_count, column => {
    layout.poles.filter(it => (it.x - column * column_spacing).abs() <= widest_stance)
  })

  var links = List.filled_by(stance_count, _ => List<Link>())
  var found: List<Stance?> = List.filled(stance_count, none)
  var is_reached = List.filled(@routes.size, false)
  var waiting: List<Int> = [situation(layout.start, Rapport {})]
  found[stance_number(layout.start)] = layout.start
  is_reached[waiting[0]] = true
  while waiting.pop() is some(from) {
    (here, rapport) = (from / rapport_count, from % rapport_count)
    if @stances[here] is none {
      @stances[here] = found[here]
      links[here] = links_from(
        copy found[here] else panic("a link leads there"),
        layout,
        around,
        beat,
        edit found,
      )
    }

    for link in links[here] {
      if not link.allows(rapport) { continue }
      to = link.to * rapport_count + effects[link.effect].after[rapport]
      if not is_reached[to] { waiting.push(to) }
      is_reached[to] = true
    }
  }

  (links, is_reached)
}

// The partner's choice depends on the rapport only through their reach and the rhythm. So each of
// these stands for all that are like it in those two ways, and that allow the leap.
data Sample { rapport: Rapport, like_it: List<u32> }

const samples = [trust_needed(:stride), full_trust].flat_map(trust => [0, 1].map(streak => {
  rapport = Rapport { trust, streak }
  like_it = Kind.all.map(kind => rapports_where(it => {
    it.streak == streak and it.partner_reach() == rapport.partner_reach() and it.allows(kind)
  }))

  Sample { rapport, like_it }
}))

const in_rhythm = rapports_where(it => it.streak > 0)
const allowing_a_lift = rapports_where(it => it.allows(:lift))

// A gesture changes nothing, and a balk does just what a rest does, so neither needs a link.
fn links_from(
  stance: Stance,
  layout: Layout,
  around: [List<Pole>],
  beat: Int,
  edit found: [Stance?],
) -> List<Link> {
  from = stance_number(stance)

  // The rhythm is lost two beats after a move ends, which is in time for a move on the second beat.
  var links: List<Link> = [
    Link {
      from,
      to: from,
      allowed: in_rhythm,
      action: :rest,
      effect: rest_effect,
      cost: 2 * beat_cost + 1,
    },
  ]

  if stance.head != layout.lettuce {
    cost = beats_for(:lift, beat) * beat_cost + 1
    links.push(Link {
      from,
      to: from,
      allowed: allowing_a_lift,
      action: :lift,
      effect: lift_effect,
      cost,
    })
  }

  bold = Rapport { trust: full_trust }
  targets = layout.poles.filter(
    it => (it.x - stance.head.x).abs() <= great_reach and leap.can_reach(stance, bold, it)
  )
  unsteered = steering.nearest_ahead(targets, stance.head)
  for target in targets {
    first = links.size
    for sample in samples {
      :ready(made) =
        leap.plan(around[target.x / column_spacing], stance, sample.rapport, target) else continue
      (to, allowed) = (stance_number(made.to), sample.like_it[Int(made.kind)])
      if links[first..].find_where(it => it.to == to) is some(i) {
        links[first + i].allowed |= allowed
        links[first + i + 1].allowed |= allowed
        continue
      }

      found[to] = made.to
      verdict: Verdict = if stance.is_sharp_turn(target) { :swerved } else { :steady }
      cost = beats_for(made.kind, beat) * beat_cost + (if target == unsteered { 0 } else { 1 })
      links.push(Link {
        from,
        to,
        allowed,
        action: :leap,
        effect: leap_effect(made.kind, verdict),
        cost,
      })

      links.push(Link {
        from,
        to,
        allowed,
        action: :stumble,
        effect: leap_effect(made.kind, :late),
        cost: cost + stumble_cost,
      })
    }
  }

  links
}

// Works back from the lifts that win, cheapest way first.
fn Chart.find_routes(edit self, links: [List<Link>], is_reached: [Bool], lettuce: Pole) {
  var arrivals = List.filled_by(stance_count, _ => List<Link>())
  for departures in links {
    for link in departures { arrivals[link.to].push(link) }
  }

  // The lowest cost so far. Nothing is lower than 0, so what wasn't reached never gets a route.
  var costs = is_reached.map(it => if it { no_route } else { 0 })
  var waiting = Heap<(Int, Int)>()
  for number, is_found in is_reached {
    if is_found and @head_in(number) == lettuce and rapports[number % rapport_count].allows(:lift) {
      costs[number] = 0
      @routes[number] = Route { action: :lift, next: number, cost: 0, rearmost: lettuce.x }
      waiting.push((0, number), (a, b) => a.0 < b.0)
    }
  }

  while waiting.pop((a, b) => a.0 < b.0) is some((cost, next)) {
    if costs[next] < cost { continue }
    onward = copy @routes[next] else panic("it has a route")
    rapport_then = next % rapport_count
    for link in arrivals[next / rapport_count] {
      total = cost + link.cost
      for rapport in effects[link.effect].before[rapport_then] {
        from = link.from * rapport_count + rapport
        if costs[from] <= total or not link.allows(rapport) { continue }
        costs[from] = total
        rearmost = min(onward.rearmost, @head_in(from).x)
        @routes[from] = Route { action: link.action, next, cost: total, rearmost }
        waiting.push((total, from), (a, b) => a.0 < b.0)
      }
    }
  }
}
