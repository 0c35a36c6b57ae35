// The library's answer for one draw. A state's draw is 9 * rotate_left(5 * b, 7).
fn exact_normals(draw: u64) -> (F32, F32) {
  b = (draw *% 0x8e38_e38e_38e3_8e39).rotate_right(7) *% 0xcccc_cccc_cccc_cccd
  var rng = Rng.from_stand_in((1, b, 0, 0)) else panic("it isn't all zeros")
  rng.normal32_pair()
}

fn error_at(high: u32, low: u32) -> F32 {
  (x, y) = exact_normals((u64(high) << 32) | u64(low))
  (near_x, near_y) = normals(high, low)
  if near_x.is_nan() or near_y.is_nan() { return 1.0 }
  max((x - near_x).abs(), (y - near_y).abs())
}

// An error in the angle is multiplied by the radius, so it's worst at the largest.
test "the normals are within half of the allowance, for every radius and every angle" {
  set_time_limit(120s)
  first = each(0..16) << 20
  var in_radius = F32(0), in_angle = F32(0)
  for step in first..first + (1 << 20) {
    in_radius = max(in_radius, error_at(u32(step << 8), 0))
    in_angle = max(in_angle, error_at(u32.max_value(), u32(step << 8) | 0xff))
  }

  expect F64(in_radius) < jitter_error / 4.0 and F64(in_angle) < jitter_error / 4.0
}

test "estimates and bounds hold the exact numbers, from any draw on" (seed: Int, first: u16) {
  origin = random.new(seed)
  start = Int(first) % 6000
  var numbers = Draws.new()
  var rng = copy origin
  var drift = 0.0
  var estimates = Estimates.new(origin, start, edit numbers)
  var exact = Exact.new(origin, 1.0)
  for draw in 0..start + 2 * batch {
    (jitter, change) = rng.normal32_pair()
    drift = persistence * drift + F64(change)
    if draw < start { continue }

    at = (draw - start) % batch
    if at == 0 { estimates.advance(edit numbers) }
    expect F64((estimates.jitter[at] - jitter).abs()) < jitter_error / 2.0
    expect (F64(estimates.drift[at]) - drift).abs() < drift_error / 10.0
    if at % 300 == 0 {
      for lead in [40, 700, draw] {
        bounds = exact.at(draw, lead)
        expect bounds.least.jitter == bounds.most.jitter == F64(jitter)
        expect bounds.least.speed <= drift <= bounds.most.speed
        if lead == draw { expect bounds.least == bounds.most }
      }
    }
  }
}
