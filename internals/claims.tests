fn span(start: Size, end: Size) -> Stretch { Stretch { start, end } }

fn three_claims() -> Claims {
  var claims = Claims.new(100)
  claims.add(1, span(50, 70))
  claims.add(2, span(10, 30))
  claims.add(3, span(70, 75))
  claims
}

test "the gaps follow the claims" {
  var claims = three_claims()
  expect claims.gaps() == [span(0, 10), span(30, 50), span(70, 70), span(75, 100)]
  expect claims.gaps(20) == [span(30, 50), span(75, 100)]
  expect claims.widest_gap == 25
  expect claims.remove_inside(span(11, 69)).is_empty()
  expect claims.remove_inside(span(20, 75)).map(each => each.number) == [1, 3]
  expect claims.widest_gap == 70
}

fn usable(start: Size, end: Size) -> Stretch? { three_claims().unclaimed_part(span(start, end)) }

test usable {
  0, 5    => span(0, 5)
  5, 20   => span(5, 10)
  10, 20  => none
  20, 60  => span(30, 50)
  30, 50  => span(30, 50)
  60, 72  => none
  72, 100 => span(75, 100)
}

fn claimants_that_fit(start: Size, end: Size) -> List<Int> {
  var claims = three_claims(), openings = List<Opening>()
  claims.note_hole(7, span(start, end), edit openings)
  openings.map(opening => opening.number)
}

test claimants_that_fit {
  0, 19  => []
  0, 20  => [2]
  29, 51 => [2, 1]
  51, 74 => []
  71, 76 => [3]
}
