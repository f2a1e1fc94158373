import ./helpers { clean, to_lead }

test "two waves are asked for only when one isn't enough" {
  expect to_lead(clean([6.00]), clean([8.00, 8.00])) == :one_wave(10.00)
  expect to_lead(clean([5.97]), clean([8.00, 8.00])) == :two_waves(8.00, 16.00)
}

test "two waves that match the total are enough if an old wave wins the countback" {
  expect to_lead(clean([2.00]), clean([7.00, 7.00])) == :two_waves(7.00, 14.00)
  expect to_lead(clean([2.00]), clean([7.00, 7.00, 2.00])) == :two_waves(7.03, 14.03)
}

test "the penalty falls on one of the two new waves" {
  expect to_lead(Card.new([3.00, 2.00], :penalized(:halve)), clean([8.00, 6.00]))
    == :two_waves(9.33, 14.00)
}

test "two perfect waves may be just enough, or not enough" {
  perfect = clean([10.00, 10.00])
  expect to_lead(clean([0.03]), perfect) == :two_waves(10.00, 20.00)
  expect to_lead(clean([]), perfect) == :two_waves_fall_short
  expect to_lead(Card.new([10.00], :penalized(:halve)), clean([8.00, 7.03]))
    == :two_waves_fall_short
}

test "matching a total is sure only if every way of matching it wins the countback" {
  expect to_lead(clean([2.00]), clean([9.00, 6.00])) == :two_waves(7.53, 15.03)
  expect to_lead(clean([2.00]), clean([7.50, 7.50])) == :two_waves(7.50, 15.00)
}

test "the sure total is one that two of the panel's scores add up to" {
  expect to_lead(clean([1.00]), clean([8.03, 7.50])) == :two_waves(7.77, 15.54)
  expect need_for(clean([]), [clean([9.05, 8.50])], 1, 4) == :two_waves(8.80, 17.60)
  expect need_for(clean([]), [clean([9.00, 6.00])], 1, Int.max_value()) == :two_waves(7.51, 15.01)
}

test "no total is sure when even the highest can lose the countback" {
  rival = Card.new([10.00, 9.00, 8.00], :penalized(:remove))
  expect to_lead(Card.new([10.00], :penalized(:remove)), rival) == :two_waves(8.03, none)
  expect to_lead(clean([10.00]), clean([10.00, 10.00, 4.00])) == :two_waves(10.00, none)
}
