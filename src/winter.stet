// One winter in the yard: the weather that a seed brings, and the warmth that's left underground.
// Lengths are in centimeters, with x from the yard's west edge, and temperatures are in Celsius.
import math { pi, tau }
import random
import ./depths { Depth, Depths, usual_depths }
import ./leaves { Warmth }
import ./plane { between }

const day_count = 120

// The deep earth keeps this temperature, which no day's air reaches. A crock feels a mix of the
// two, and the air's share falls by a factor of e with each `damping_depth` of earth.
const deep_temperature = 7.0
const damping_depth = 84.0
const snow_insulation = 1.8  // How much earth a centimeter of snow is worth.
const lace_warmth = 200      // Enough to fill a cabbage with the usual rules' lace.
const bare_warmth = 25       // The most that leaves one nearly bare.
const frozen_reach = 20.0    // The frost gets further than this below a half-frozen crock's lid.

// The x of each crock's site, from the left.
pub const sites = [46.0, 128.0, 210.0, 292.0, 374.0]

// The wind blows from this side. `toward` is its direction along x.
pub table Wind | toward: F64 | drift_site: Size | frozen_site: Size {
  west         | 1.0         | 3                | 1
  east         | -1.0        | 1                | 3
}

// `fallen` is the share of the winter's snow that's on the ground by this day.
pub data Day { air: F64, fallen: F64 }

pub type Winter {
  pub readonly days: List<Day>,
  pub readonly wind: Wind,
  level_snow: F64,
  drift_height: F64,
  ripple_phase: F64,
}

pub fn Winter.new(seed: Int) -> Winter {
  // Every winter has a snug crock beneath its drift.
  claim result.usual_warmth_at(result.wind.drift_site) >= 200

  var rng = random.new(seed)
  wind = if rng.chance(0.5) { Wind.west } else { Wind.east }
  midwinter = between(edit rng, -10.5, -7.2)
  spells = [(7.0, 1.2), (17.0, 1.8), (41.0, 1.8)].map(((period, swing)) => {
    (period * between(edit rng, 0.8, 1.2), swing, tau * rng.float())
  })

  // The crocks are buried on a day just above freezing, and most of the snow comes early.
  var days = List<Day>(), fallen = 0.55
  for day in 0..day_count {
    season = (pi * F64(day) / F64(day_count + 25)).sin().sqrt()
    var weather = 0.0
    for (period, swing, phase) in spells {
      weather += swing * (tau * F64(day) / period + phase).sin()
    }

    if day % 6 == 5 { fallen += (1.0 - fallen) * between(edit rng, 0.2, 0.6) }
    days.push(Day { air: 1.5 + season * (midwinter - 1.5 + weather), fallen })
  }

  var winter = Winter {
    days,
    wind,
    level_snow: between(edit rng, 7.0, 12.0),
    drift_height: between(edit rng, 44.0, 50.0),
    ripple_phase: tau * rng.float(),
  }

  // A few winters in a million are so hard that the drift has to be deeper. That goes by the
  // usual depth, so that moving a lid can't change the snow.
  while winter.usual_warmth_at(wind.drift_site) < lace_warmth { winter.drift_height += 1.0 }
  winter
}

// How deep the snow lies at the winter's end. The drift is steeper on its sheltered side.
pub fn Winter.snow_depth(self, x: F64) -> F64 {
  downwind = (x - sites[@wind.drift_site]) * @wind.toward - 8.0
  spread = if downwind > 0.0 { 34.0 } else { 54.0 }
  ripple = (x / 17.0 + @ripple_phase).sin() + 0.5 * (x / 7.3 - @ripple_phase).sin()
  @level_snow + 0.8 * ripple + @drift_height * (-(downwind / spread).powi(2)).exp()
}

// The warmth that a crock gets beneath this much earth, and this much snow by the winter's end.
pub fn Winter.warmth_under(self, earth: F64, snow: F64) -> Warmth {
  var total = 0.0
  for day in @days {
    air_share = (-(earth + snow_insulation * snow * day.fallen) / damping_depth).exp()
    total += max(0.0, deep_temperature + (day.air - deep_temperature) * air_share)
  }

  total.round().to_int(0, Int.max_value()) else panic("warmth is finite, and never negative")
}

// `depth` is that of the lid, where the cold gets in.
pub fn Winter.warmth_at(self, site: Size, depth: Depth) -> Warmth {
  @warmth_under(F64(depth), @snow_depth(sites[site]))
}

pub fn Winter.usual_warmth_at(self, site: Size) -> Warmth { @warmth_at(site, usual_depths[site]) }

// How far down the ground is frozen on a day of average cold. It's negative where the frost stops
// inside the snow.
pub fn Winter.frost_depth(self, x: F64) -> F64 {
  var total = 0.0
  for day in @days { total += day.air }
  air = total / F64(@days.size)
  damping_depth * (1.0 - air / deep_temperature).ln() - snow_insulation * @snow_depth(x)
}

// Whether these depths leave a crock half frozen and nearly bare.
pub fn Winter.half_freezes_one(self, depths: Depths) -> Bool {
  claim if depths == usual_depths { result }

  // The frozen crock counts at its usual depth, however mild the winter.
  if depths[@wind.frozen_site] == usual_depths[@wind.frozen_site] { return true }
  any site, depth in depths {
    @warmth_at(site, depth) <= bare_warmth and @frost_depth(sites[site]) - F64(depth) > frozen_reach
  }
}
