// Links for tests, which go wrong in different ways at different times.

import random

// What the link does for a while.
pub type Weather =
  | clean
  | some_flips
  | many_flips
  | garbage
  | inverted
  | stuck(Bool)
  | echo
  | replay

pub data Spell { weather: Weather, length: u8 }
pub type Forecast = List<Spell> where it.size <= 12

pub fn weather_by_bit(forecast: Forecast) -> List<Weather> {
  forecast.flat_map(spell => List.filled(4 * Int(spell.length), spell.weather))
}

// Returns what becomes of the last bit that was sent.
pub fn arrival(sent: [Bool], weather: Weather, edit rng: random.Rng) -> Bool {
  bit = sent[sent.size - 1]
  match weather {
    :clean => bit
    :some_flips => bit != rng.chance(0.02)
    :many_flips => bit != rng.chance(0.1)
    :garbage => rng.chance(0.5)
    :inverted => not bit
    :stuck(value) => value
    :echo => sent[max(sent.size - 2, 0)]
    :replay => sent[max(sent.size - 41, 0)]
  }
}
