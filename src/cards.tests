test "a total is the best two waves, in whatever order they were ridden" {
  expect Card.new([3.00, 7.17, 1.50, 8.00], :clean).total() == 15.17
  expect Card.new([6.00, 6.00, 6.00], :clean).total() == 12.00
}

test "a surfer with fewer than two waves keeps what there is" {
  expect Card.new([], :clean).total() == 0.00
  expect Card.new([4.50], each(Sanction.clean, :penalized(:halve), :penalized(:remove))).total()
    == 4.50
}

test "a halved wave is rounded before it's added" {
  expect Card.new([5.37, 8.00], :penalized(:halve)).total() == 10.69
}

test "a third wave doesn't take the place of a penalized one" {
  expect Card.new([8.00, 6.00, 5.00], :penalized(:halve)).total() == 11.00
  expect Card.new([8.00, 6.00, 5.00], :penalized(:remove)).total() == 8.00
}

test "one interference brings the event's penalty, and a second disqualifies" {
  penalty = each(Penalty.all)
  expect sanction_for(0, penalty) == :clean
  expect sanction_for(1, penalty) == :penalized(penalty)
  expect sanction_for(each(2, 3), penalty) == :disqualified
}
