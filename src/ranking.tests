import ./helpers { clean }

fn are_tied(a: Card, b: Card) -> Bool { not is_ahead(a, b) and not is_ahead(b, a) }

fn standings(cards: [Card], places: Places) -> List<Standing> {
  List.filled_by(cards.size, at => standing(cards[at], rivals_of(cards, at), places))
}

test "the total comes first, then the best wave, then each next best" {
  expect is_ahead(clean([6.00, 6.03]), clean([10.00, 2.00]))
  expect is_ahead(clean([7.00, 5.00]), clean([6.00, 6.00, 6.00]))
  expect is_ahead(clean([7.00, 5.00, 3.00]), clean([7.00, 5.00, 2.97, 2.97]))
  expect is_ahead(clean([7.00, 5.00, 3.00, 0.03]), clean([7.00, 5.00, 3.00]))
}

test "a wave that scored nothing doesn't break a tie" {
  expect are_tied(clean([7.00, 5.00, 0.00]), clean([5.00, 7.00]))
}

test "points that a penalty took away don't win a countback" {
  expect are_tied(Card.new([8.00, 6.00], :penalized(:remove)), clean([8.00]))
  expect is_ahead(clean([8.00, 3.00, 2.00]), Card.new([8.00, 6.00, 1.00], :penalized(:halve)))
}

test "a disqualified surfer is last, and doesn't advance even into an empty place" {
  expect standings([Card.new([10.00, 10.00], :disqualified), clean([])], 2) == [
    Standing { place: 2, is_tied: false, status: :disqualified },
    Standing { place: 1, is_tied: false, status: :advancing },
  ]
}

test "tied surfers share a place, and advance only if there's room for all of them" {
  cards = [clean([5.00]), clean([9.00]), clean([1.00]), clean([5.00])]
  expect standings(cards, 2) == [
    Standing { place: 2, is_tied: true, status: :tied_at_cut },
    Standing { place: 1, is_tied: false, status: :advancing },
    Standing { place: 4, is_tied: false, status: :trailing },
    Standing { place: 2, is_tied: true, status: :tied_at_cut },
  ]
  expect standings(cards, 3).map(row => row.status is :advancing) == [true, true, false, true]
}
