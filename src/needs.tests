import ./helpers { clean, to_pass }

test "the needed score is one that the panel can give" {
  (card, rival) = (clean([6.00, 2.00]), clean([7.00, 5.50]))
  expect needed_score(card, [rival], 1, 3) == 6.60
  expect needed_score(card, [rival], 1, 5) == 6.53
  expect needed_score(card, [rival], 1, 7) == 6.52
  expect needed_score(card, [rival], 1, Int.max_value()) == 6.51
}

test "matching the total is enough for a surfer who would win the countback" {
  expect to_pass(clean([8.00, 1.00]), clean([7.00, 5.50])) == 4.50
  expect to_pass(clean([4.00]), clean([7.00, 5.50])) == 8.50  // The new wave itself wins it.
  expect to_pass(clean([7.00, 3.00]), clean([7.00, 5.50, 2.00])) == 5.50  // The old second does.
}

test "a wave that would only tie isn't enough" {
  expect to_pass(clean([7.00, 3.00]), clean([7.00, 5.50, 3.00])) == 5.53
}

test "a wave that doesn't change the total can still settle a countback" {
  expect to_pass(clean([7.00, 5.00]), clean([7.00, 5.00])) == 0.03
  expect to_pass(clean([7.00, 5.00]), clean([7.00, 5.00, 2.00])) == 2.03
}

test "the penalty falls on whichever wave is second best afterward" {
  halved = Card.new([8.00, 2.00], :penalized(:halve))
  expect to_pass(halved, clean([6.00, 5.00])) == 6.00
  expect to_pass(halved, clean([7.00, 6.00])) == 9.00
  expect to_pass(Card.new([6.00, 5.00], :penalized(:remove)), clean([4.00, 4.00])) == 8.00
}

test "the surfer to pass is the one in the last advancing place" {
  rivals = [clean([5.00, 4.00]), clean([9.00, 9.00]), clean([6.00, 6.00])]
  expect needed_score(clean([7.00]), rivals, 2, 5) == 5.00
}

test "a perfect wave may be just enough, or not enough" {
  expect to_pass(clean([6.00]), clean([8.00, 8.00])) == 10.00
  expect to_pass(clean([6.00]), clean([10.00, 6.00])) is none
  expect to_pass(Card.new([9.00, 9.00], :disqualified), clean([])) is none
}
