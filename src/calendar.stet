// Time at the well, which may run faster than real time.

// Minutes since the start of 1970 in Ulaanbaatar.
pub type Minute = Int

pub const hour = 60
pub const day = 24 * hour

const utc_offset = 8h
const weekdays: List<Text> = ["Thu", "Fri", "Sat", "Sun", "Mon", "Tue", "Wed"]

// Simulated minutes in each real one. At most, a day passes in a minute.
pub type Speed = Int where 1 <= it <= day

pub type WellClock { started: MonotonicTime, local_start: Moment, pub readonly speed: Speed }

// Starts at the real time, unless an earlier run had already got further.
pub fn WellClock.start(saved: Minute, speed: Speed) -> WellClock {
  local_start = max(Clock.now() + utc_offset, Moment.from_seconds(saved * 60))
  WellClock { started: Clock.monotonic(), local_start, speed }
}

pub fn WellClock.now(self) -> Minute {
  (@local_start + (Clock.monotonic() - @started) * @speed).seconds() / 60
}

pub fn format(at: Minute) -> Text {
  weekday = weekdays[at.floor_div(day).floor_mod(7)]
  minutes = at.floor_mod(day)
  "{weekday} {(minutes / hour).zero_pad(2)}:{(minutes % hour).zero_pad(2)}"
}

expect format(day - 1) == "Thu 23:59"
expect format(20_826 * day + 5 * hour + 7) == "Fri 05:07"  // 8 January 2027
