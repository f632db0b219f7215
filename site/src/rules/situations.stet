// Where the lion can go next depends only on its situation: its stance, its trust and whether it
// has a rhythm. A full course has some 30,000 situations, so they go by number.
import ./design { Lane, Spot, column_count, column_spacing }
import ./move { Kind }
import ./pole { Stance, widest_stance }
import ./rapport { Rapport, Steadiness, full_trust }

// Each amount of trust comes without a rhythm, and then with one.
const rhythm_count = 2
pub const rapport_count = (full_trust + 1) * rhythm_count

pub const rapports = List.filled_by(rapport_count, it => Rapport {
  trust: it / rhythm_count,
  streak: it % rhythm_count,
})

fn rapport_number(rapport: Rapport) -> Int { rapport.trust * rhythm_count + min(rapport.streak, 1) }

// The partner is in any lane, and at most this many columns behind the head or ahead of it.
const furthest_column = widest_stance / column_spacing
const lane_count = Lane.all.size
const head_spot_count = column_count * lane_count
const tail_spot_count = (2 * furthest_column + 1) * lane_count

pub const stance_count = head_spot_count * tail_spot_count

pub fn stance_number(stance: Stance) -> Int {
  (head, tail) = (Spot.of(stance.head), Spot.of(stance.tail))
  head_spot = head.column * lane_count + Int(head.lane)
  tail_spot = (tail.column - head.column + furthest_column) * lane_count + Int(tail.lane)
  head_spot * tail_spot_count + tail_spot
}

pub const situation_count = stance_count * rapport_count

pub fn situation_of(stance: Stance, rapport: Rapport) -> Int {
  situation_with(stance_number(stance), rapport_number(rapport))
}

// These three go between a situation's number and those of its stance and its rapport.
pub fn situation_with(stance: Int, rapport: Int) -> Int { stance * rapport_count + rapport }
pub fn stance_in(situation: Int) -> Int { situation / rapport_count }
pub fn rapport_in(situation: Int) -> Int { situation % rapport_count }

// A set of rapports, with a bit for each number.
pub fn rapports_where(test: fn(Rapport) -> Bool) -> u32 {
  u32(rapports.filter(test).sum(it => 1 << rapport_number(it)))
}

// What a move does to the rapport. For each rapport's number, `after` has the one that it becomes,
// and `before` has those that become it.
pub data Effect { after: List<Int>, before: List<List<Int>> }

fn effect_of(change: fn(Rapport) -> Rapport) -> Frozen<Effect> {
  after = rapports.map(it => rapport_number(change(it)))
  numbers = List.filled_by(rapport_count, it => it)
  Frozen.of(Effect { after, before: numbers.map(to => numbers.filter(from => after[from] == to)) })
}

pub const rest_effect = effect_of(it => Rapport { ..it, streak: 0 })
pub const lift_effect = effect_of(it => it.after(:lift, none))

const leap_effects = Kind.all.map(
  kind => Steadiness.all.map(steadiness => effect_of(it => it.after(kind, steadiness)))
)

pub fn leap_effect(kind: Kind, steadiness: Steadiness) -> Frozen<Effect> {
  leap_effects[Int(kind)][Int(steadiness)]
}
