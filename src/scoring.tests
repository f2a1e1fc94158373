import ./helpers { marks_adding_up_to }

test "one highest and one lowest mark are dropped" {
  expect wave_score([7.0, 9.9, 7.5, 0.0, 8.0]) == 7.50
  expect wave_score([1.0, 9.0, 4.2]) == 4.20
}

test "only one of several equal marks is dropped" {
  expect wave_score([8.0, 8.0, 8.0, 5.0, 5.0]) == 7.00
  expect wave_score([10.0, 10.0, 10.0, 10.0, 10.0]) == 10.00
  expect wave_score([0.0, 0.0, 0.0]) == 0.00
}

test "a score goes to the nearest hundredth, and a half goes up" {
  expect wave_score([0.0, 6.5, 6.5, 6.6, 10.0]) == 6.53
  expect wave_score([0.0, 6.5, 6.6, 6.6, 10.0]) == 6.57
  expect wave_score([0.0, 6.0, 6.0, 6.0, 6.1, 10.0]) == 6.03  // Exactly 6.025.
}

test "no single judge can take a score outside the other judges' marks" (
  rogue: Mark,
  first: Mark,
  second: Mark,
  rest: List<Mark>,
) {
  others = rest + [first, second]
  score = wave_score(others + [rogue])
  expect others.any(mark => 10 * mark.units <= score.units)
  expect others.any(mark => 10 * mark.units >= score.units)
}

test "the possible scores are just those that some marks give" {
  judges = each(3..16)
  var given = Set<Int>()
  for tenths in 0..=100 * (judges - 2) {
    given.add(wave_score(marks_adding_up_to(tenths, judges)).units)
  }

  for hundredths in 0..=1000 {
    expect is_possible(Points.units(hundredths), judges) == given.has(hundredths)
  }
}

test "a panel's scores are listed from 0 to 10" {
  expect possible_scores(5).first_items(4) == [0.00, 0.03, 0.07, 0.10]
  expect possible_scores(5).last() == 10.00
  expect [3, 4, 5, 13].map(judges => possible_scores(judges).size) == [101, 201, 301, 1001]
}
