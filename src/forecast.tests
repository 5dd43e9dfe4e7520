import random

fn scattered(count: Int) -> List<F32> {
  var rng = random.new(9)
  List.filled_by(count, _ => F32(rng.float()))
}

test "about as many candidates reach a floor as were asked for" {
  scores = scattered(20_000)
  var forecast = Forecast.new(1)
  forecast.take_sample(scores)
  for wanted in [2000, 9000] {
    floor = forecast.floor_for(F64(wanted))
    expect 3 * wanted / 4 <= scores.count(score => score >= floor) <= 5 * wanted / 4
  }

  expect forecast.floor_for(20_000.0) == -F32.infinity()
}

test "a small step has no floor" {
  var forecast = Forecast.new(1)
  forecast.take_sample(scattered(each(1, min_candidates - 1)))
  expect forecast.floor_for(1.0) == -F32.infinity()
}

test "it learns how many candidates are needed" {
  var forecast = Forecast.new(10)
  forecast.take_sample(scattered(20_000))
  for _ in 0..100 { forecast.learn(0.75) }
  expect 4500.0 < forecast.enough() < 5500.0
}
