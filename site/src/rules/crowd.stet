// What the crowd cheers for, and how loudly.

// A gesture or a lift is only fresh again once the lion has gone this many centimeters further.
const fresh_distance = 320

pub const highest_suspense = 3
const longest_paid_streak = 3

// A gesture at the right moment is worth this many ordinary ones.
pub const apt_bonus = 3

pub const lettuce_prize = 500

pub table Feat | label: Str     | points: Int {
  footwork     | "Footwork"     | 10
  stride       | "Stride"       | 20
  great_leap   | "Great leap"   | 60
  lift         | "Lift"         | 50
  blink        | "Blink"        | 20
  peer         | "Peer"         | 20
  hesitate     | "Hesitate"     | 20
  envelope     | "Red envelope" | 80
  lettuce      | "Lettuce"      | lettuce_prize
}

// `at` is when it's heard, in milliseconds from the start. It has no points if the feat was stale.
pub data Cheer { feat: Feat, points: Int, at: Int }

pub type Crowd {
  pub readonly cheers: List<Cheer> = [],
  pub readonly has_seen_lettuce: Bool = false,
  // Fresh gestures build suspense, which multiplies the applause for the next long leap or lift.
  pub readonly suspense: Int = 0,
  // How far along the course each feat was last cheered.
  last_seen: Map<Feat, Int> = Map(),
}
  // The lettuce is awarded once.
  claim @cheers.count(it => it.feat == :lettuce) == if @has_seen_lettuce { 1 } else { 0 }
  claim every cheer in @cheers {
    if cheer.feat == :lettuce { cheer.points == lettuce_prize }
  }

pub fn Crowd.new() -> Crowd { Crowd {} }

// The applause that had been heard by that time.
pub fn Crowd.applause(self, time: Int) -> Int {
  @cheers.filter(it => it.at <= time).sum(it => it.points)
}

pub fn Crowd.is_fresh(self, feat: Feat, x: Int) -> Bool {
  last = @last_seen.get(feat) else return true
  x >= last + fresh_distance
}

pub fn Crowd.see_footwork(edit self, streak: Int, at: Int) {
  @cheer(:footwork, min(streak, longest_paid_streak), at)
}

pub fn Crowd.see_gesture(edit self, feat: Feat, x: Int, is_apt: Bool, at: Int) {
  proved require feat != :lettuce

  if not @is_fresh(feat, x) { return @cheer(feat, 0, at) }
  @last_seen[feat] = x
  @suspense = min(@suspense + 1, highest_suspense)
  @cheer(feat, if is_apt { apt_bonus } else { 1 }, at)
}

pub fn Crowd.see_lift(edit self, x: Int, at: Int) {
  if not @is_fresh(:lift, x) { return @cheer(:lift, 0, at) }
  @last_seen[:lift] = x
  @see_daring(:lift, at)
}

pub fn Crowd.see_daring(edit self, feat: Feat, at: Int) {
  proved require feat != :lettuce

  @cheer(feat, 1 + @suspense, at)
  @suspense = 0
}

pub fn Crowd.see_stumble(edit self) { @suspense = 0 }

pub fn Crowd.see_envelope(edit self, at: Int) { @cheer(:envelope, 1, at) }

pub fn Crowd.see_lettuce(edit self, at: Int) {
  if @has_seen_lettuce { return }
  @has_seen_lettuce = true
  @cheers.push(Cheer { feat: :lettuce, points: lettuce_prize, at })
}

fn Crowd.cheer(edit self, feat: Feat, times: Int, at: Int) {
  proved require feat != :lettuce

  @cheers.push(Cheer { feat, points: feat.points * times, at })
}
