import ./helpers { clean, to_lead, to_pass }

test "the needed score is one that the panel can give" {
  (card, rival) = (clean([6.00, 2.00]), clean([7.00, 5.50]))
  expect needed_score(card, [rival], 1, 3) == 6.60
  expect needed_score(card, [rival], 1, 5) == 6.53
  expect needed_score(card, [rival], 1, 7) == 6.52
  expect needed_score(card, [rival], 1, Int.max_value()) == 6.51
}

test "matching the total is enough for a surfer who would win the countback" {
  expect to_pass(clean([8.00, 1.00]), clean([7.00, 5.50])) == 4.50
  expect to_pass(clean([4.00]), clean([7.00, 5.50])) == 8.50  // The new wave itself wins it.
  expect to_pass(clean([7.00, 3.00]), clean([7.00, 5.50, 2.00])) == 5.50  // The old second does.
}

test "a wave that would only tie isn't enough" {
  expect to_pass(clean([7.00, 3.00]), clean([7.00, 5.50, 3.00])) == 5.53
}

test "a wave that doesn't change the total can still settle a countback" {
  expect to_pass(clean([7.00, 5.00]), clean([7.00, 5.00])) == 0.03
  expect to_pass(clean([7.00, 5.00]), clean([7.00, 5.00, 2.00])) == 2.03
}

test "the penalty falls on whichever wave is second best afterward" {
  halved = Card.new([8.00, 2.00], :penalized(:halve))
  expect to_pass(halved, clean([6.00, 5.00])) == 6.00
  expect to_pass(halved, clean([7.00, 6.00])) == 9.00
  expect to_pass(Card.new([6.00, 5.00], :penalized(:remove)), clean([4.00, 4.00])) == 8.00
}

test "the surfer to pass is the one in the last advancing place" {
  rivals = [clean([5.00, 4.00]), clean([9.00, 9.00]), clean([6.00, 6.00])]
  expect needed_score(clean([7.00]), rivals, 2, 5) == 5.00
}

test "a perfect wave may be just enough, or not enough" {
  expect to_pass(clean([6.00]), clean([8.00, 8.00])) == 10.00
  expect to_pass(clean([6.00]), clean([10.00, 6.00])) is none
  expect to_pass(Card.new([9.00, 9.00], :disqualified), clean([])) is none
}

test "two waves are asked for only when one isn't enough" {
  expect to_lead(clean([6.00]), clean([8.00, 8.00])) == :one_wave(10.00)
  expect to_lead(clean([5.97]), clean([8.00, 8.00])) == :two_waves(8.00, 16.00)
}

test "two waves that match the total are enough if an old wave wins the countback" {
  expect to_lead(clean([2.00]), clean([7.00, 7.00])) == :two_waves(7.00, 14.00)
  expect to_lead(clean([2.00]), clean([7.00, 7.00, 2.00])) == :two_waves(7.03, 14.03)
}

test "the penalty falls on one of the two new waves" {
  expect to_lead(Card.new([3.00, 2.00], :penalized(:halve)), clean([8.00, 6.00]))
    == :two_waves(9.33, 14.00)
}

test "two perfect waves may be just enough, or not enough" {
  perfect = clean([10.00, 10.00])
  expect to_lead(clean([0.03]), perfect) == :two_waves(10.00, 20.00)
  expect to_lead(clean([]), perfect) == :two_waves_fall_short
  expect to_lead(Card.new([10.00], :penalized(:halve)), clean([8.00, 7.03]))
    == :two_waves_fall_short
}

test "matching a total is sure only if every way of matching it wins the countback" {
  expect to_lead(clean([2.00]), clean([9.00, 6.00])) == :two_waves(7.53, 15.03)
  expect to_lead(clean([2.00]), clean([7.50, 7.50])) == :two_waves(7.50, 15.00)
}

test "the sure total is one that two of the panel's scores add up to" {
  expect to_lead(clean([1.00]), clean([8.03, 7.50])) == :two_waves(7.77, 15.54)
  expect need_for(clean([]), [clean([9.05, 8.50])], 1, 4) == :two_waves(8.80, 17.60)
  expect need_for(clean([]), [clean([9.00, 6.00])], 1, Int.max_value()) == :two_waves(7.51, 15.01)
}

test "no total is sure when even the highest can lose the countback" {
  rival = Card.new([10.00, 9.00, 8.00], :penalized(:remove))
  expect to_lead(Card.new([10.00], :penalized(:remove)), rival) == :two_waves(8.03, none)
  expect to_lead(clean([10.00]), clean([10.00, 10.00, 4.00])) == :two_waves(10.00, none)
}
