import ../tests/helpers { span }

test "a stretch that's put back joins the gaps that it touches" {
  var gaps = Gaps.new(100)
  for stretch in [span(10, 20), span(20, 30), span(30, 60), span(90, 100)] { gaps.cut(stretch) }
  expect gaps.list(1) == [span(0, 10), span(60, 90)] and gaps.list(11) == [span(60, 90)]

  gaps.restore(span(20, 30))
  expect gaps.list(1) == [span(0, 10), span(20, 30), span(60, 90)] and gaps.widest == 30
  gaps.restore(span(30, 60))
  expect gaps.list(1) == [span(0, 10), span(20, 90)] and gaps.widest == 70
}

test "a heap with no bytes has no gap" {
  expect Gaps.new(0).list(0).is_empty() and Gaps.new(0).widest == 0
}

// Each pick cuts out or puts back a few bytes, if they're all of one kind.
test "the gaps are the runs of bytes that haven't been cut out" (picks: List<(u8, u8)>) {
  var gaps = Gaps.new(24), is_cut = List.filled(24, false)
  for (at, size) in picks {
    start = Int(at) % 24
    end = min(start + 1 + Int(size) % 4, 24)
    was_cut = is_cut[start]
    if is_cut[start..end].has(not was_cut) { continue }
    if was_cut { gaps.restore(span(start, end)) } else { gaps.cut(span(start, end)) }
    is_cut[start..end].fill(not was_cut)

    var runs = List<Stretch>(), next = 0
    for run in is_cut.split_where(byte => byte) {
      if not run.is_empty() { runs.push(span(next, next + run.size)) }
      next += run.size + 1
    }

    expect gaps.list(1) == runs and gaps.widest == (runs.map(run => run.size()).max() else 0)
  }
}
