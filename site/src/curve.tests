import random
import ./apples { Load, Ripeness, Variety }
import ./helpers { exact_drips }

test "exact readings give back their curve" {
  curve = fit(exact_drips(80_000, each(6, 12, 24))[..each(6, 30, 120)]) else panic("no fit")
  expect curve.juice.is_near(80_000.0, 800.0)
}

test "the curve gives the flow at a time, and the time of a flow" {
  // Two minutes after its half time of two minutes, an 80 L load runs at 80 × 2 / 4² L a minute.
  curve = Curve { juice: 80_000.0, half_time: 12.0 }
  expect curve.flow_at(12.0) == 10_000.0
  expect curve.time_of_flow(10_000.0) == 12.0
  expect curve.juice_between(12, 36) == 60_000 - 40_000
}

test "five spluttering minutes foretell the next five to within 21%" (
  variety: Variety,
  ripeness: Ripeness,
  seed: u16,
) {
  var rng = random.new(seed)
  load = Load.grown(variety, ripeness, edit rng)
  curve = fit(List.filled_by(30, tick => load.drip(tick))) else panic("no fit")

  var foretold = 0.0, real = 0.0
  for tick in 30..60 {
    foretold += curve.flow_at(F64(tick) + 0.5) / 6.0
    real += F64(load.drip(tick))
  }

  expect foretold.is_near(real, real * 0.21)
}

test "there's no curve for a flow that's brief, level, rising or absent" {
  expect fit([]) is none
  expect fit(exact_drips(80_000, 12)[..5]) is none
  expect fit(List.filled(9, 700)) is none
  expect fit([100, 200, 300, 400, 500, 600]) is none
  expect fit(List.filled(9, 0)) is none
}

test "any curve that's fitted can be drawn" (readings: List<u16>) {
  if fit(readings.map(reading => Int(reading))) is some(curve) {
    expect curve.flow_at(0.0).is_finite() and curve.flow_at(0.0) > curve.flow_at(60.0)
  }
}
