// A picture has a character for each byte: '.' is free, '#' is live and '|' is claimed.
fn runs(picture: [u8], is_member: fn(u8) -> Bool) -> List<Stretch> {
  var found = List<Stretch>()
  for at, byte in picture {
    if not is_member(byte) { continue }
    if edit found.last() is some(run) and run.end == at {
      run.end = at + 1
    } else {
      found.push(Stretch { start: at, end: at + 1 })
    }
  }

  found
}

fn chosen_start(picture: [u8], size: Size) -> Size? {
  regions = runs(picture, byte => byte != '|')
  stretch = try emptiest(regions, runs(picture, byte => byte == '.'), size)
  expect stretch.size() == size
  stretch.start
}

test chosen_start {
  "#.###..#..#", 5 => 5
  "..##..##..", 3  => 0
  "######..", 4    => 4
  "######", 4      => 0
  "...|##.#", 4    => 4
  "...|...", 4     => none
  "", 1            => none
}

test "no stretch has fewer live bytes, in any heap of eight bytes" {
  for code in 0..3.pow(8) {
    picture = List.filled_by(8, at => ".#|".bytes[code / 3.pow(at) % 3])
    for size in 1..=8 {
      allowed = List
        .filled_by(9 - size, start => copy picture[start..start + size])
        .filter(bytes => not bytes.has('|'))
      fewest = allowed.map(bytes => bytes.count(byte => byte == '#')).min()
      if chosen_start(picture, size) is some(start) {
        bytes = picture[start..start + size]
        expect not bytes.has('|') and bytes.count(byte => byte == '#') == fewest
      } else {
        expect fewest is none
      }
    }
  }
}
