fn sampled(f: fn(F64) -> F64) -> [F64; 5] { [f(0.0), f(1.0), f(2.0), f(3.0), f(4.0)] }

test "three turns are found, even between the same two samples" {
  turns = turns_near_zero(sampled(x => ((x - 1.5).powi(2) - 0.01).powi(2)))
  expect turns.map(x => x.round_to(6)) == [1.4, 1.5, 1.6]
}

test "a watch that's straight, flat, far from zero or not finite has no turns" {
  expect turns_near_zero(sampled(x => x - 2.0)).is_empty()
  expect turns_near_zero(sampled(_ => 0.0)).is_empty()
  expect turns_near_zero(sampled(x => 9.0 + (x - 2.0).powi(2))).is_empty()
  expect turns_near_zero(sampled(x => (2.0 - x).sqrt())).is_empty()
}

test "the samples and the turns show a quartic's dip below zero" (values: [u8; 5]) {
  var samples = [0.0; 5]
  for i, value in values { samples[i] = F64(value) + 0.5 }

  quartic = fit(samples)
  dips = List.filled_by(400, i => F64(i) / 100.0).any(x => is_negative_at(quartic, x))
  if dips {
    expect turns_near_zero(samples).any(x => is_negative_at(quartic, x))
  }
}
