// One performance. It keeps every move, so any instant of it can be drawn again in the replay.
import ./course { Course, Layout, music_length }
import ./crowd { Crowd }
import ./gesture { Gesture }
import ./history { adds_move, grows_into }
import ./leap { Plan }
import ./move { Kind, Move, Pair, Share, whole }
import ./pole { Pole, Stance }
import ./rapport { Rapport, Steadiness, nearest_beat }
import ./terms { are_different, is_footing, is_near, is_on, is_open_to_head, is_within_costume }

// Every time here is in milliseconds from the first drumbeat.

// A move that's asked for this soon before the last one ends waits for it. Any sooner, it's
// dropped, unless it's a leap that keeps a steady rhythm going.
const longest_wait = 180

const celebration_length = 3200

// The lion takes its place before the music begins, and no move is asked for once it has ended.
const entrance_time = -10_000

// None waits for as long as a second.
pub type Start = Int where entrance_time <= it < music_length + 1000

// `drumbeat` is the time of the beat that was nearest when the move was asked for, and `rapport` is
// what the move left the dancers with.
pub data Act {
  start: Start,
  move: Move,
  drumbeat: Int = 0,
  steadiness: Steadiness? = none,
  rapport: Rapport = Rapport {},
}

pub fn Act.end(self) -> Int { @start + @move.kind.milliseconds }
pub fn Act.middle(self) -> Int { @start + @move.kind.milliseconds / 2 }

pub fn Act.progress(self, time: Int) -> Share {
  spec length = @move.kind.milliseconds
  claim if time <= @start { result == 0 }
  claim (result == whole) == (time >= @start + length)

  // In between, it's the share of the move's time that has gone, rounded down.
  claim if @start <= time < @start + length {
    result * length <= (time - @start) * whole < (result + 1) * length
  }

  ((time - @start) * whole / @move.kind.milliseconds).clamp(0, whole)
}

pub type Show {
  pub readonly course: Course,
  pub readonly layout: Layout,
  pub readonly now: Int = 0,
  pub readonly acts: List<Act>,
  pub readonly crowd: Crowd = Crowd(),
}
  claim @layout == @course.layout()
  claim @acts.size > 0 and @acts[0].move == Move.in_place(:stamp, @layout.start)
  // Each move begins where the last one ended, and after it, so no dancer changes pole between
  // moves.
  claim every i in 1..@acts.size {
    @acts[i].move.from == @acts[i - 1].move.to and @acts[i].start >= @acts[i - 1].end()
  }
  claim every act in @acts { @layout.holds(act.move.from) and @layout.holds(act.move.to) }
  // No move is made without the trust that it needs, and only a move changes the trust.
  claim every i in 1..@acts.size { is_earned(@acts[i].move, @acts[i - 1].rapport.trust) }
  claim every i in 1..@acts.size {
    @acts[i].rapport.trust
      == terms.trust_after(@acts[i - 1].rapport.trust, @acts[i].move.kind, @acts[i].steadiness)
  }
  claim 0 <= @now <= @length()
  // Steady leaps can't pile up. Only a great leap outlasts a beat, by 120 ms at most, and it costs
  // 2 of the trust.
  claim if @last_act().steadiness == :steady {
    @last_act().end() - @last_act().drumbeat + 60 * @last_act().rapport.trust <= 1410
  }
  // The replay is drawn from the finished show, so nothing may rewrite what's been seen.
  claim every method { grows_into(old self, self) }
  // A lift from the lettuce's pole takes it, nothing else does, and no move comes after that.
  claim every pub method {
    if old @crowd.has_seen_lettuce {
      identical(@acts, old @acts) and identical(@crowd, old @crowd)
    } else {
      @crowd.has_seen_lettuce == (@acts.size > old @acts.size and @ends_in_winning_lift())
    }
  }

spec fn is_earned(made: Move, trust: Int) -> Bool {
  is_near(made.from.head, made.to.head, terms.head_reach(trust))
    and is_near(made.from.tail, made.to.tail, terms.partner_reach(trust))
    and (made.kind != :lift or trust >= 4)
}

spec fn Show.ends_in_winning_lift(self) -> Bool {
  last = @acts[@acts.size - 1].move
  last.kind == :lift and last.from.head == @layout.lettuce
}

pub fn Show.new(course: Course) -> Show {
  claim result.course == course and result.now == 0 and result.crowd.cheers.is_empty()
  claim result.stance() == result.layout.start and result.rapport().trust == 0

  layout = course.layout()
  entrance = Act { start: entrance_time, move: Move.in_place(:stamp, layout.start) }
  Show { course, layout, acts: [entrance] }
}

pub fn Show.last_act(self) -> Act { @acts[@acts.size - 1] }

pub fn Show.act_at(self, time: Int) -> Act {
  claim any i, act in @acts { @is_turn_of(i, time) and result == act }
  claim every i, act in @acts {
    if @is_turn_of(i, time) { result == act }
  }

  @acts.last_where(it => it.start <= time) else @acts[0]
}

// An act's turn runs from its start to the next one's. The first also has all the time before it.
spec fn Show.is_turn_of(self, index: Int, time: Int) -> Bool {
  0 <= index < @acts.size
    and (index == 0 or @acts[index].start <= time)
    and (index == @acts.size - 1 or time < @acts[index + 1].start)
}

// The stage and the replay both draw the dancers from this.
pub fn Show.feet_at(self, time: Int) -> Pair {
  claim is_within_costume(result.head, result.tail)
  claim if (result.head.footing, result.tail.footing) is (some(a), some(b)) { are_different(a, b) }
  claim every feet in [result.head, result.tail] {
    if feet.footing is some(held) { @layout.poles.has(held) and is_on(feet, held) }
  }

  claim every i, act in @acts {
    if @is_turn_of(i, time) { result == act.move.feet_at(act.progress(time)) }
  }

  // Between moves, both dancers stand where the last one left them.
  claim every i, act in @acts {
    if @is_turn_of(i, time) and time >= act.end() {
      is_on(result.head, act.move.to.head) and is_on(result.tail, act.move.to.tail)
    }
  }

  current = @act_at(time)
  current.move.feet_at(current.progress(time))
}

// Where the dancers are, or will be once they've landed.
pub fn Show.stance(self) -> Stance { @last_act().move.to }

// The partner loses the rhythm, though not their trust, if the head stands still for two beats.
pub fn Show.rapport(self) -> Rapport {
  last = @last_act()
  if @now - last.end() > 2 * @course.beat() {
    Rapport { ..last.rapport, streak: 0 }
  } else {
    last.rapport
  }
}

pub fn Show.has_visited(self, target: Pole, time: Int) -> Bool {
  @acts.any(it => it.move.to.head == target and it.end() <= time)
}

pub fn Show.has_lettuce(self) -> Bool { @crowd.has_seen_lettuce }

pub fn Show.length(self) -> Int {
  last_end = @last_act().end()
  if @has_lettuce() { last_end + celebration_length } else { max(music_length, last_end) }
}

// All that it has earned, even what hasn't been heard yet.
pub fn Show.applause(self) -> Int { @crowd.applause(@length()) }

pub fn Show.is_over(self) -> Bool { @now >= @length() }

pub fn Show.advance(edit self, milliseconds: Size) {
  // Only the clock moves, so waiting can't change the stance or win the lettuce.
  claim identical(@acts, old @acts) and identical(@crowd, old @crowd)
  claim @now == min(old @now + milliseconds, @length())

  @now = min(@now + milliseconds, @length())
}

pub fn Show.is_ready(self) -> Bool {
  spec wait = @acts[@acts.size - 1].end() - @now
  claim result == (not @crowd.has_seen_lettuce and @now < 90_000 and wait <= 180)

  not @has_lettuce() and @now < music_length and @last_act().end() - @now <= longest_wait
}

// After a steady leap, one on any later drumbeat is made, however long it has to wait.
pub fn Show.is_ready_to_leap(self) -> Bool {
  spec previous = @acts[@acts.size - 1]
  spec nearest = nearest_beat(@now, @course.beat())
  spec keeps_rhythm = previous.steadiness == :steady
    and nearest >= previous.drumbeat + @course.beat()
    and terms.is_on_beat(@now, nearest, @course.beat())
  claim result == (@is_ready() or (not @crowd.has_seen_lettuce and @now < 90_000 and keeps_rhythm))

  // The lion never falls a second behind the player.
  claim if result { previous.end() - @now < 1000 }

  if @is_ready() { return true }
  if @has_lettuce() or @now >= music_length or @last_act().steadiness != :steady { return false }
  drumbeat = nearest_beat(@now, @course.beat())
  drumbeat >= @last_act().drumbeat + @course.beat()
    and 5 * (@now - drumbeat).abs() <= @course.beat()
}

pub fn Show.plan(self, target: Pole) -> Plan {
  spec from = @acts[@acts.size - 1].move.to
  spec trust = @acts[@acts.size - 1].rapport.trust
  spec reach = terms.partner_reach(trust)
  spec is_open = @layout.poles.has(target) and is_open_to_head(target, from, trust)
  spec has_footing = any other in @layout.poles { is_footing(other, from, target, reach) }
  claim (result is :out_of_reach) == not is_open
  claim (result is :no_footing) == (is_open and not has_footing)
  claim if result is :ready(leap) {
    leap.to.head == target and is_footing(leap.to.tail, from, target, reach)
  }

  leap.plan(@layout.poles, @stance(), @rapport(), target)
}

// The partner speaks up as soon as the head aims badly, and again if the head goes anyway. A replay
// has no aim, so it only shows the second.
pub fn Show.is_signaling(self, time: Int, aim: Pole?) -> Bool {
  spec is_balking = any act in @acts { act.move.kind == :balk and act.start <= time < act.end() }
  claim result == (is_balking or (aim is some(target) and @plan(target) is :no_footing))

  current = @act_at(time)
  (current.move.kind == :balk and time < current.end())
    or (aim is some(target) and @plan(target) is :no_footing)
}

// If the partner has no footing, they hold the head back and the lion balks.
pub fn Show.leap_to(edit self, target: Pole) {
  spec planned = if old @is_ready_to_leap() { old @plan(target) } else { Plan.out_of_reach }
  spec felt = rapport.steadiness_of(old @stance(), target, old @now, (old @course).beat())
  claim if planned is :ready(leap) { adds_move(old self, self, leap, felt) }
  claim if planned is :no_footing {
    adds_move(old self, self, Move.in_place(:balk, old @stance()), none)
  }

  claim if planned is :out_of_reach { identical(self, old self) }
  claim @has_lettuce() == old @has_lettuce()

  if not @is_ready_to_leap() { return }
  match @plan(target) {
    :ready(leap) => @take_off(leap)
    :no_footing => {
      _ = @begin_in_place(:balk)
      @crowd.see_stumble()
    }
    :out_of_reach => {}
  }
}

pub fn Show.lift(edit self) {
  spec is_allowed = old @is_ready() and old @last_act().rapport.trust >= 4
  claim if is_allowed {
    adds_move(old self, self, Move.in_place(:lift, old @stance()), none)
  }

  claim if not is_allowed { identical(self, old self) }
  claim @has_lettuce()
    == (old @has_lettuce() or (is_allowed and old @stance().head == @layout.lettuce))

  if not @is_ready() or not @rapport().allows(:lift) { return }
  head = @stance().head
  act = @begin_in_place(:lift)
  @crowd.see_lift(head.x, act.middle())
  if head == @layout.lettuce { @crowd.see_lettuce(act.middle()) }
}

pub fn Show.make_gesture(edit self, made: Gesture) {
  claim @stance() == old @stance() and @has_lettuce() == old @has_lettuce()
  claim if old @is_ready() {
    adds_move(old self, self, Move.in_place(made.kind, old @stance()), none)
  }

  claim if not old @is_ready() { identical(self, old self) }

  if not @is_ready() { return }
  is_apt = gesture.is_apt(self, made)
  act = @begin_in_place(made.kind)
  @crowd.see_gesture(made.feat, act.move.to.head.x, is_apt, act.middle())
}

spec fn Show.may_begin(self, next: Move) -> Bool {
  @is_ready_to_leap()
    and next.from == @stance()
    and @layout.holds(next.to)
    and is_earned(next, @last_act().rapport.trust)
}

fn Show.take_off(edit self, leap: Move) {
  proved require @may_begin(leap) and leap.kind.hop > 0 and @rapport().allows(leap.kind)

  target = leap.to.head
  is_new_ground = @acts.all(it => it.move.to.head.x < target.x)
  has_envelope = @layout.envelopes.has(target) and not @has_visited(target, @last_act().end())
  steadiness = rapport.steadiness_of(leap.from, target, @now, @course.beat())
  act = @begin(leap, steadiness)

  if steadiness is :early | :late { @crowd.see_stumble() }
  if has_envelope { @crowd.see_envelope(act.end()) }

  // Only new ground is cheered, or the best dance would be to go round in circles.
  if not is_new_ground { return }
  if steadiness == :steady { @crowd.see_footwork(act.rapport.streak, act.end()) }
  if leap.kind == :stride { @crowd.see_daring(:stride, act.end()) }
  if leap.kind == :great_leap { @crowd.see_daring(:great_leap, act.end()) }
}

fn Show.begin_in_place(edit self, kind: Kind) -> Act {
  proved require @may_begin(Move.in_place(kind, @stance()))

  @begin(Move.in_place(kind, @stance()), none)
}

fn Show.begin(edit self, next: Move, steadiness: Steadiness?) -> Act {
  proved require @may_begin(next)
  proved require if steadiness == :steady {
    next.kind.hop > 0
      and @rapport().allows(next.kind)
      and terms.is_on_beat(@now, nearest_beat(@now, @course.beat()), @course.beat())
  }

  start = max(@now, @last_act().end())
  drumbeat = nearest_beat(@now, @course.beat())
  act = Act {
    start,
    move: next,
    drumbeat,
    steadiness,
    rapport: @rapport().after(next.kind, steadiness),
  }

  @acts.push(act)
  act
}
