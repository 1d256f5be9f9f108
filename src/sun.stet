// The sunshine on the panels. It depends only on the time, so a restart doesn't change the weather.
import random
import ./calendar { Minute, day, hour }
import ./waterworks { Percent }

const sunrise = 6 * hour
const sunset = 20 * hour

pub table Sky | peak: Percent {
  clear       | 100
  cloudy      | 60
  overcast    | 30
}

// The sky stays the same all day, and is clear on seven days in ten.
pub fn sky(at: Minute) -> Sky {
  var weather = random.new(at.floor_div(day))
  match weather.below(10) {
    0 => :overcast
    1..=2 => :cloudy
    else => :clear
  }
}

// Sunshine follows an arch from sunrise to sunset.
pub fn shine(at: Minute, under: Sky) -> Percent {
  time = at.floor_mod(day)
  if time <= sunrise or time >= sunset { return 0 }
  daylight = sunset - sunrise
  under.peak * 4 * (time - sunrise) * (sunset - time) / (daylight * daylight)
}

// This is why WATER takes an unknown day to be overcast.
pub proof fn overcast_is_dimmest(at: Minute, under: Sky) {
  claim shine(at, :overcast) <= shine(at, under)
}

// The panels show what kind of day it is only while the sun is up.
pub fn visible_sky(at: Minute) -> Sky? {
  if shine(at, sky(at)) > 0 { sky(at) } else { none }
}

expect visible_sky(5 * hour) is none and visible_sky(7 * hour) == sky(0)
expect shine(each(0, sunrise, sunset, day - 1), :clear) == 0
expect shine(13 * hour, :clear) == 100
expect shine(day + 9 * hour + 30, :cloudy) == 45
expect 650 < List.filled_by(1000, n => sky(n * day)).count(seen => seen is :clear) < 750
