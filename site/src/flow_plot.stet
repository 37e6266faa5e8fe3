// Where things go on the chart of a load's flow.
import ./curve { Curve }
import ./units { minutes, ticks_per_minute }

pub const width = 480.0
pub const height = 250.0
pub const left = 30.0
pub const right = 470.0
pub const top = 20.0
pub const bottom = 228.0

const highest_flow = 64_000.0

// The chart shows ten minutes, or twenty if it has to reach past those.
pub type Plot { pub readonly ticks: Int }

pub fn Plot.new(latest: Int) -> Plot {
  Plot { ticks: if latest <= minutes(10) { minutes(10) } else { minutes(20) } }
}

pub fn Plot.x(self, ticks: F64) -> F64 { (left + (right - left) * ticks / F64(@ticks)).round_to(1) }

// The scale goes by square roots, since the decision is made among the lowest flows.
pub fn y(flow: F64) -> F64 {
  (bottom - (bottom - top) * (min(flow, highest_flow) / highest_flow).sqrt()).round_to(1)
}

pub fn reading_y(milliliters: Int) -> F64 { y(F64(milliliters * ticks_per_minute)) }

// The points of a polyline that follows the curve between two ticks.
pub fn Plot.trace(self, curve: Curve, from: Int, to: Int) -> Text {
  List
    .filled_by(max(to - from + 1, 0), step => F64(from + step))
    .map(tick => "{@x(tick)},{y(curve.flow_at(tick))}")
    .join(" ")
}

expect [y(0.0), y(16_000.0), y(64_000.0), y(99_000.0)] == [228.0, 124.0, 20.0, 20.0]
expect Plot(60).x(30.0) == 250.0 and Plot(61).x(30.0) == 140.0
expect Plot(0).trace(Curve { juice: 64_000.0, half_time: 6.0 }, 5, 6) == "66.7,114.5 74,124"
