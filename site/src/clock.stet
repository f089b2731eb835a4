// A sale's time is counted in ticks since the doors opened, at eight in the evening.

pub const tick_seconds = 10
pub const ticks_a_minute = 60 / tick_seconds
pub const sale_minutes = 30
pub const closing_tick = sale_minutes * ticks_a_minute

const opening_hour = 20

// The time of day, such as "20:04:30".
pub fn time_of_day(tick: Int) -> Text {
  "{hour_and_minute(tick)}:{(tick * tick_seconds % 60).zero_pad(2)}"
}

pub fn hour_and_minute(tick: Int) -> Text {
  minutes = tick / ticks_a_minute
  "{opening_hour + minutes / 60}:{(minutes % 60).zero_pad(2)}"
}

// A length of time, such as "2m 30s".
pub fn span(ticks: Int) -> Text {
  (minutes, seconds) = (ticks / ticks_a_minute, ticks * tick_seconds % 60)
  if minutes == 0 { return "{seconds}s" }
  if seconds == 0 { "{minutes}m" } else { "{minutes}m {seconds}s" }
}

expect time_of_day(0) == "20:00:00" and time_of_day(27) == "20:04:30"
expect [0, 5, 6, 15].map(span) == ["0s", "50s", "1m", "2m 30s"]
