// The settings and conversations that tests draw from.

import random
import ../../rewind { CheckBits, Interval, Key, Settings }
import ./chatter { Chatter }
import ./pair { Pair, pair, quick_pair }
import ./walk { Walk }

pub type HalfStretch = Int where 16 <= it <= 100
pub type ShortInterval = Int where 1 <= it <= 5
pub type Turns = Int where 0 <= it <= 700
pub type Ones = Int where 0 <= it <= 400

// A conversation's length, which may depend on what's said.
pub type Length = after_turns(Turns) | after_ones(Turns)

pub fn random_key(edit rng: random.Rng) -> Key {
  var key: Key = [0; 16]
  for edit byte in key { byte = u8.wrap(rng.next()) }
  key
}

// Any size of round, and a seed for the key, the conversation and the noise.
pub data Trial { seed: u32, half_stretch: HalfStretch, check_bits: CheckBits }

fn Trial.settings(self, edit rng: random.Rng, budget: Size, interval: Interval?) -> Settings {
  key = random_key(edit rng)
  Settings { key, budget, stretch: 2 * @half_stretch, check_bits: @check_bits, interval }
}

pub fn Trial.pair(
  self,
  edit rng: random.Rng,
  budget: Size,
  interval: Interval?,
  length: Length,
) -> Pair<Chatter> {
  settings = @settings(edit rng, budget, interval)
  match length {
    :after_turns(turns) => pair(turns, settings, @seed)
    :after_ones(ones) => pair(2000, settings, @seed, max_ones: ones)
  }
}

// Returns sides with points on, and a conversation that's long enough for some, unless it ends
// after `max_ones`.
pub fn Trial.watched_pair(
  self,
  edit rng: random.Rng,
  interval: ShortInterval,
  max_ones: Ones?,
) -> Pair<Chatter> {
  pair(800, @settings(edit rng, 1_000_000, interval), @seed, max_ones, is_watched: true)
}

// Any way for two sides to stop a point apart. The later point may be the conversation's end.
pub data Gap {
  half_stretch: HalfStretch,
  interval: GapInterval,
  shared_points: SharedPoints,
  // The turns that follow the earlier point, in hundredths of an interval.
  rest: Rest,
  is_first_ahead: Bool,
}

pub type GapInterval = Int where 1 <= it <= 60
pub type SharedPoints = Int where 0 <= it <= 3
pub type Rest = Int where 1 <= it <= 300

pub fn Gap.settings(self, check_bits: CheckBits) -> Settings {
  Settings {
    key: [7; 16],
    budget: 1 << 40,
    stretch: 2 * @half_stretch,
    check_bits,
    interval: @interval,
  }
}

fn Gap.span(self) -> Size { 2 * @half_stretch * @interval }

pub fn Gap.turns_left(self) -> Size { (@span() * @rest).ceil_div(100) }

pub fn Gap.stopped(self, check_bits: CheckBits) -> Pair<Walk> {
  shared = @shared_points * @span()
  var both = quick_pair(shared + @turns_left(), @settings(check_bits))
  both.stop_apart(shared + min(@span(), @turns_left()), @is_first_ahead)
  both
}
