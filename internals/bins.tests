import random

test bin_of {
  1       => 1
  31      => 31
  32      => 32
  33      => 32
  34      => 33
  63      => 47
  64      => 48
  1 << 56 => 848
}

test "a hole that only just fits is found among smaller ones in its bin" {
  var bins = Bins.new()
  for id, size in [1024, 1050, 1025, 1030] { bins.add(u32(id), size) }
  expect bins.find(1050) == 1 and bins.find(1051) is none
}

// Half of the sizes crowd into a few bins, so that the heaps grow deep.
fn draw_size(edit rng: random.Rng) -> Size {
  if rng.chance(0.5) { 4096 + rng.below(600) } else { 1 + rng.below(1 << rng.below(57)) }
}

test "the bins agree with a plain list of sizes" (seed: u32) {
  var rng = random.new(seed), bins = Bins.new(), sizes = List.filled(60, 0)
  for _ in 0..300 {
    id = rng.below(sizes.size)
    bins.remove(u32(id))
    sizes[id] = if rng.chance(0.6) { draw_size(edit rng) } else { 0 }
    if sizes[id] > 0 { bins.add(u32(id), sizes[id]) }
    expect bins.largest() == sizes.max()

    wanted = draw_size(edit rng)
    if sizes.filter(size => size >= wanted).min() is some(best) {
      expect bins.find(wanted) is some(found) and wanted <= sizes[found] <= best + best / 16
    } else {
      expect bins.find(wanted) is none
    }
  }

  expect bins.ids().map(id => sizes[id]).sorted() == sizes.filter(size => size > 0).sorted()

  // Taking out the largest each time reaches every level of the heaps.
  for size in reverse sizes.filter(size => size > 0).sorted() {
    expect bins.largest() == size
    bins.remove(bins.find(size) else panic("the largest hole is found"))
  }

  expect bins.largest() == 0 and bins.find(1) is none
}
