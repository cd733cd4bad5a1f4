import ../tests/helpers { span }

fn three_claims() -> Claims {
  var claims = Claims.new(100)
  claims.add(1, span(50, 70))
  claims.add(2, span(10, 30))
  claims.add(3, span(70, 75))
  claims
}

test "the regions follow the claims" {
  var claims = three_claims()
  expect claims.regions(1) == [span(0, 10), span(30, 50), span(75, 100)]
  expect claims.regions(20) == [span(30, 50), span(75, 100)]
  expect claims.widest_region() == 25
  expect claims.remove_inside(span(11, 69)).is_empty()
  expect claims.remove_inside(span(20, 75)).map(each => each.number) == [1, 3]
  expect claims.widest_region() == 70
}

test "lasting blocks cut the regions up, as claims do" {
  var claims = three_claims()
  for block in [span(80, 85), span(30, 32), span(90, 91)] { claims.add_lasting(block) }
  expect claims.regions(1) == [span(0, 10), span(32, 50), span(75, 80), span(85, 90), span(91, 100)]
  expect claims.regions(10) == [span(0, 10), span(32, 50)]
  expect claims.widest_region() == 18 and claims.lasting.shut_out_limit() == 48
  expect claims.lasting.has(span(80, 85)) and not claims.lasting.has(span(80, 84))

  _ = claims.remove_inside(span(50, 75))
  expect claims.widest_region() == 48
  claims.remove_lasting(span(80, 85))
  expect claims.widest_region() == 58 and claims.lasting.shut_out_limit() == 58
}

type Mark = unmarked | claimed | lasting

fn longest_run(marks: [Mark], is_fence: fn(Mark) -> Bool) -> Int {
  var longest = 0
  for run in marks.split_where(is_fence) { longest = max(longest, run.size) }
  longest
}

// Each pick adds a claim or a lasting block in a cell of three bytes, or removes the one there.
test "the widest region and the size that's shut out are always exact" (picks: List<(u8, Bool)>) {
  var claims = Claims.new(30), marks = List.filled(10, Mark.unmarked)
  for (pick, is_lasting) in picks {
    cell = Int(pick) % 10
    stretch = span(3 * cell, 3 * cell + 3)
    mark: Mark = if is_lasting { :lasting } else { :claimed }
    match marks[cell] {
      :unmarked => if is_lasting { claims.add_lasting(stretch) } else { claims.add(1, stretch) }
      :claimed => _ = claims.remove_inside(stretch)
      :lasting => claims.remove_lasting(stretch)
    }

    marks[cell] = if marks[cell] is :unmarked { mark } else { :unmarked }
    expect claims.widest_region() == 3 * longest_run(marks, each => each is not :unmarked)
    expect claims.lasting.shut_out_limit() == 3 * longest_run(marks, each => each is :lasting)
  }
}

fn usable(start: Size, end: Size) -> Stretch? { three_claims().unclaimed_part(span(start, end)) }

test usable {
  0, 5    => span(0, 5)
  5, 20   => span(5, 10)
  10, 20  => none
  20, 60  => span(30, 50)
  30, 50  => span(30, 50)
  60, 72  => none
  72, 100 => span(75, 100)
}

fn claimants_that_fit(start: Size, end: Size) -> List<Int> {
  var claims = three_claims(), openings = List<Opening>()
  claims.note_hole(7, span(start, end), edit openings)
  openings.map(opening => opening.number)
}

test claimants_that_fit {
  0, 19  => []
  0, 20  => [2]
  29, 51 => [2, 1]
  51, 74 => []
  71, 76 => [3]
}
