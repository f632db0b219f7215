// Everywhere that the rules let the lion go on a course. The search asks the rules themselves where
// each leap lands, and what it does to the trust.
import ./course { Layout }
import ./design { column_count, column_spacing }
import ./leap
import ./move { Kind, Move }
import ./pole { Pole, Stance, widest_stance }
import ./rapport { Rapport, Steadiness, full_trust, great_reach, stride_reach, trust_needed }
import ./situations {
  Effect, leap_effect, lift_effect, rapport_in, rapports_where, rest_effect, situation_count,
  situation_of, situation_with, stance_count, stance_in, stance_number,
}
import ./steering

// A stumble is a leap off the beat. That or a lift lowers the trust, and a rest breaks the rhythm,
// all of which can change the pole that the partner takes.
pub type Action = leap | stumble | rest | lift

// A move between two numbered stances, which goes like this with any of the `allowed` rapports. If
// it's a leap, it has another effect off the beat. It's plain if Space alone would make it.
pub data Edge {
  from: Int,
  to: Int,
  allowed: u32,
  action: Action,
  effect: Frozen<Effect>,
  off_beat: Frozen<Effect>? = none,
  beats: Int,
  is_plain: Bool = false,
}

pub fn Edge.allows(self, rapport: Int) -> Bool { (@allowed >> rapport) & 1 == 1 }

// By their numbers, it has each stance that the lion can get to, the edges from that stance, and
// whether it can get to each situation.
pub data Survey { stances: List<Stance?>, edges: List<List<Edge>>, is_reached: List<Bool> }

pub fn Survey.new(layout: Layout, beat: Int) -> Survey {
  // The partner lands within the widest stance of the head, so no other pole matters to a leap.
  around = List.filled_by(column_count, column => {
    layout.poles.filter(it => (it.x - column * column_spacing).abs() <= widest_stance)
  })

  // A stance is found once an edge leads to it, even if the lion never has a rapport for that edge.
  var found: List<Stance?> = List.filled(stance_count, none)
  var stances: List<Stance?> = List.filled(stance_count, none)
  var edges = List.filled_by(stance_count, _ => List<Edge>())
  var is_reached = List.filled(situation_count, false), waiting = List<Int>()
  found[stance_number(layout.start)] = layout.start
  reach(situation_of(layout.start, Rapport {}), edit is_reached, edit waiting)
  while waiting.pop() is some(from) {
    (here, rapport) = (stance_in(from), rapport_in(from))
    if stances[here] is none {
      stance = copy found[here] else panic("an edge leads there")
      stances[here] = stance
      edges[here] = pauses(stance, layout, beat) + leaps(stance, layout, around, beat, edit found)
    }

    for edge in edges[here] {
      if not edge.allows(rapport) { continue }
      reach(situation_with(edge.to, edge.effect.after[rapport]), edit is_reached, edit waiting)
      if edge.off_beat is some(effect) {
        reach(situation_with(edge.to, effect.after[rapport]), edit is_reached, edit waiting)
      }
    }
  }

  Survey { stances, edges, is_reached }
}

fn reach(situation: Int, edit is_reached: [Bool], edit waiting: List<Int>) {
  if not is_reached[situation] { waiting.push(situation) }
  is_reached[situation] = true
}

// The head's pole, going by a survey's stances.
pub fn head_in(situation: Int, stances: [Stance?]) -> Pole {
  stances[stance_in(situation)]?.head else panic("that situation wasn't reached")
}

const in_rhythm = rapports_where(it => it.streak > 0)
const out_of_rhythm = rapports_where(it => it.streak == 0)
const far_reaching = rapports_where(it => it.partner_reach() > stride_reach)
const allowing = Kind.all.map(kind => rapports_where(it => it.allows(kind)))

// How many beats after a move on the beat the next can be made, once this one has ended.
fn beats_for(kind: Kind, beat: Int) -> Int { kind.milliseconds / beat + 1 }

// A gesture changes nothing, and a balk does just what a rest does, so neither needs an edge.
fn pauses(stance: Stance, layout: Layout, beat: Int) -> List<Edge> {
  here = stance_number(stance)

  // The rhythm is lost two beats after a move ends, which is in time for a move on the second beat.
  rest = Edge {
    from: here,
    to: here,
    allowed: in_rhythm,
    action: :rest,
    effect: rest_effect,
    beats: 2,
  }

  if stance.head == layout.lettuce { return [rest] }

  beats = beats_for(:lift, beat)
  [
    rest,
    Edge { ..rest, allowed: allowing[Int(Kind.lift)], action: :lift, effect: lift_effect, beats },
  ]
}

// Also notes each stance that they lead to, in `found`.
fn leaps(
  stance: Stance,
  layout: Layout,
  around: [List<Pole>],
  beat: Int,
  edit found: [Stance?],
) -> List<Edge> {
  from = stance_number(stance)
  bold = Rapport { trust: full_trust }
  targets = layout.poles.filter(
    it => (it.x - stance.head.x).abs() <= great_reach and leap.can_reach(stance, bold, it)
  )
  unsteered = steering.nearest_ahead(targets, stance.head)
  var edges = List<Edge>()
  for target in targets {
    steadiness: Steadiness = if stance.is_sharp_turn(target) { :swerved } else { :steady }
    each_landing(around[target.x / column_spacing], stance, target, (made, allowed) => {
      to = stance_number(made.to)
      if edit edges.last() is some(edge) and edge.to == to {
        edge.allowed |= allowed
        return
      }

      if found[to] is none { found[to] = made.to }
      (effect, off_beat) = (leap_effect(made.kind, steadiness), leap_effect(made.kind, :late))
      (beats, is_plain) = (beats_for(made.kind, beat), target == unsteered)
      edges.push(Edge { from, to, allowed, action: :leap, effect, off_beat, beats, is_plain })
    })
  }

  edges
}

// Calls `visit` with each way that the leap can land, and the rapports that make it land so. The
// partner goes only by the rhythm and their reach, and with less reach takes the same pole if they
// can.
fn each_landing(poles: [Pole], stance: Stance, target: Pole, visit: fn(Move, u32)) {
  for streak in 0..=1 {
    :ready(bold) =
      leap.plan(poles, stance, Rapport { trust: full_trust, streak }, target) else return
    allowed = allowing[Int(bold.kind)] & (if streak > 0 { in_rhythm } else { out_of_rhythm })
    if bold.kind == :great_leap or stance.tail.is_within(stride_reach, bold.to.tail) {
      visit(bold, allowed)
      continue
    }

    visit(bold, allowed & far_reaching)
    wary = Rapport { trust: trust_needed(:stride), streak }
    if leap.plan(poles, stance, wary, target) is :ready(made) {
      visit(made, allowed & ~far_reaching)
    }
  }
}
