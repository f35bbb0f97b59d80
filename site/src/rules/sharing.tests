test "a guest is moved to make room for one who has less choice" {
  buffet = Buffet { servings: [1, 1], fits: [[true, true], [true, false]] }
  expect share(buffet, [0, 1]) == [some(1), some(0)]
}

test "making room for a guest can take a chain of moves" {
  fits: List<List<Bool>> = [[true, true, false], [false, true, true], [true, false, false]]
  expect share(Buffet { servings: [1, 1, 1], fits }, [0, 1, 2]) == [some(1), some(2), some(0)]
}

test "two guests can't count on one serving, and the first in the queue gets it" {
  buffet = Buffet { servings: [1, 12], fits: [[true, false], [true, false]] }
  expect share(buffet, [0, 1]) == [some(0), none]
  expect share(buffet, [1, 0]) == [none, some(0)]
}

test "guests spread over the dishes that have most left" {
  buffet = Buffet { servings: [4, 5], fits: List<List<Bool>>.filled(4, [true, true]) }
  expect share(buffet, [0, 1, 2, 3]) == [some(1), some(0), some(1), some(0)]
}

test "a course can be shared out with no dishes, or no guests" {
  expect share(Buffet { servings: [], fits: [[]] }, [0]) == [none]
  expect share(Buffet { servings: [3], fits: [] }, []).is_empty()
}

type Few = Int where 0 <= it <= 2

// Tries every way to serve the guests.
fn most_that_can_be_fed(fits: [List<Bool>], left: [Size]) -> Int {
  row = fits.first() else return 0
  var most = most_that_can_be_fed(fits[1..], left)
  for dish, servings in left {
    if servings == 0 or not row[dish] { continue }
    var rest: List<Size> = left
    rest[dish] -= 1
    most = max(most, 1 + most_that_can_be_fed(fits[1..], rest))
  }

  most
}

test "the sharing feeds as many as trying every way does" (counts: [Few; 4], rows: [[Bool; 4]; 6]) {
  buffet = Buffet { servings: counts.map(n => Size(n)), fits: rows.map(row => row.map(it => it)) }
  picks = share(buffet, [0, 1, 2, 3, 4, 5])
  expect fed(picks) == most_that_can_be_fed(buffet.fits, buffet.servings)
}

test "nobody goes without for the sake of someone later in the queue" (
  counts: [Few; 4],
  rows: [[Bool; 4]; 6],
) {
  buffet = Buffet { servings: counts.map(n => Size(n)), fits: rows.map(row => row.map(it => it)) }
  picks = share(buffet, [5, 4, 3, 2, 1, 0])
  for last in 0..6 {
    expect fed(picks[last..]) == most_that_can_be_fed(buffet.fits[last..], buffet.servings)
  }
}
