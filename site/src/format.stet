// Numbers as the page shows them.
import ./growers { opening_hour }
import ./units { seconds_per_tick, ticks_per_minute }

// This rounds toward zero, so a remainder never shows as a full bag, nor a flow as up to a bar that
// it's under.
pub fn tenths(milliliters: Int) -> Text {
  amount = milliliters.abs() / 100
  "{if milliliters <= -100 { "−" } else { "" }}{(amount / 10).with_commas()}.{amount % 10}"
}

pub fn liters(milliliters: Int) -> Text { "{tenths(milliliters)} L" }

pub fn signed_liters(milliliters: Int) -> Text {
  if milliliters >= 100 { "+{liters(milliliters)}" } else { liters(milliliters) }
}

pub fn degrees(temperature: Int) -> Text { "{temperature / 10}.{temperature % 10} °C" }

pub fn time_of_day(ticks: Int) -> Text {
  minutes = ticks / ticks_per_minute
  "{opening_hour + minutes / 60}:{(minutes % 60).zero_pad(2)}"
}

pub fn duration(ticks: Int) -> Text {
  (minutes, seconds) = (ticks / ticks_per_minute, ticks % ticks_per_minute * seconds_per_tick)
  if seconds == 0 { return "{minutes} min" }
  if minutes == 0 { "{seconds} s" } else { "{minutes} min {seconds} s" }
}

expect [0, 99, 4999, 1_234_560, -99, -2500].map(liters)
  == ["0.0 L", "0.0 L", "4.9 L", "1,234.5 L", "0.0 L", "−2.5 L"]

expect [99, 100, -100].map(signed_liters) == ["0.0 L", "+0.1 L", "−0.1 L"]
expect degrees(719) == "71.9 °C"
expect [0, 35, 2160].map(time_of_day) == ["9:00", "9:05", "15:00"]
expect [0, 2, 12, 27].map(duration) == ["0 min", "20 s", "2 min", "4 min 30 s"]
