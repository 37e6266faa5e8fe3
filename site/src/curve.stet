// Fits a curve to the flow meter's readings. It knows nothing of the apples that gave them.
import ./units { Milliliters, ticks_per_minute }

// With less than a minute of readings, one splutter could bend the whole curve.
pub const fewest_readings = 6

// A load that has been squeezed for t ticks has given `juice * t / (t + half_time)` milliliters.
pub data Curve { juice: F64, half_time: F64 }

// The flow in milliliters a minute, when the load has been squeezed for this many ticks.
pub fn Curve.flow_at(self, ticks: F64) -> F64 {
  F64(ticks_per_minute) * @juice * @half_time / (ticks + @half_time).powi(2)
}

// The milliliters that should run between two times.
pub fn Curve.juice_between(self, from: Int, to: Int) -> Int {
  juice = @juice * @half_time * (1.0 / (F64(from) + @half_time) - 1.0 / (F64(to) + @half_time))
  juice.round().to_int_clamped()
}

// How many ticks of squeezing it takes for the flow to fall to this many milliliters a minute.
pub fn Curve.time_of_flow(self, flow: F64) -> F64 {
  (F64(ticks_per_minute) * @juice * @half_time / flow).sqrt() - @half_time
}

// On such a curve, 1 / √flow is a straight line in time, so this fits that line. The splutter is in
// proportion to the flow, and weighting each point by its flow gives them all an equal say.
//
// There's no curve until there are enough readings, and they show the flow falling.
pub fn fit(readings: [Milliliters]) -> Curve? {
  claim if readings.size < fewest_readings { result is none }

  if readings.size < fewest_readings { return none }

  var sums = Sums {}
  for tick, reading in readings {
    if reading > 0 {
      sums.add(F64(tick) + 0.5, 1.0 / F64(reading).sqrt(), F64(reading))
    }
  }

  (intercept, slope) = sums.line()
  if not (intercept > 0.0 and slope > 0.000_001) { return none }
  Curve { juice: 1.0 / (intercept * slope), half_time: intercept / slope }
}

// The running sums for a weighted least-squares line.
type Sums { weight: F64 = 0.0, x: F64 = 0.0, y: F64 = 0.0, xx: F64 = 0.0, xy: F64 = 0.0 }

fn Sums.add(edit self, x: F64, y: F64, weight: F64) {
  @weight += weight
  @x += weight * x
  @y += weight * y
  @xx += weight * x * x
  @xy += weight * x * y
}

// Returns the line's intercept and its slope.
fn Sums.line(self) -> (F64, F64) {
  slope = (@weight * @xy - @x * @y) / (@weight * @xx - @x * @x)
  ((@y - slope * @x) / @weight, slope)
}
