// An index of holes by size.
//
// As in TLSF, each power of two is split into 16 bins, and a bitmap says which bins are in use.
// TLSF may overlook a hole that only just fits, which here would leave a thread asleep beside room
// that it could use. So each bin is also a max-heap, and a search is exact in constant time. Adding
// or removing a hole takes constant time on average, and logarithmic time at worst.
part proofs/bins

import ./bitmap { Bitmap }

const bin_count = bitmap.capacity

type Bin = bitmap.Member

type Entry { size: Size, id: u32 }

// Where an id's entry is. A hole is never empty, so bin 0 stands for an id that has no entry.
type Place { bin: u32, index: u32 }

pub type Bins {
  heaps: List<List<Entry>>,
  places: List<Place>,  // This is indexed by id.
  used_bins: Bitmap,
}
  claim @heaps.size == bin_count and @heaps[0].is_empty()
  claim every place in @places { place.bin < bin_count }
  claim every bin in 1..bin_count { is_indexed(@heaps[bin], @places, bin) }
  claim every heap in @heaps { is_in_order(heap) }
  claim every bin, heap in @heaps { @used_bins.has(bin) == (heap.size > 0) }

pub fn Bins.new() -> Bins {
  claim every id: u32 { result.size_of(id) == 0 }

  Bins { heaps: List.filled_by(bin_count, _ => List<Entry>()), places: [], used_bins: Bitmap.new() }
}

// Lists a hole under an id that isn't listed yet. Memory grows with the largest id.
pub fn Bins.add(edit self, id: u32, size: Size) {
  require size > 0, id >= @places.size or @places[id].bin == 0
  claim every each: u32 {
    @size_of(each) == if each == id { size } else { (old self).size_of(each) }
  }

  if id >= @places.size { @places.grow_to(Int(id) + 1, Place { bin: 0, index: 0 }) }
  bin = bin_of(size)
  edit heap = @heaps[bin]
  entry = Entry { size, id }
  heap.push(entry)
  @places[id].bin = u32(bin)
  sift(edit heap, edit @places, heap.size - 1, entry)
  @used_bins.add(bin)
}

// Takes a hole off the index, if it's there.
pub fn Bins.remove(edit self, id: u32) {
  claim every each: u32 {
    @size_of(each) == if each == id { 0 } else { (old self).size_of(each) }
  }

  place = @places.get(id) else return
  bin = Int(place.bin)
  index = Int(place.index)
  if bin == 0 { return }

  @places[id].bin = 0
  edit heap = @heaps[bin]
  last = heap.pop() else panic("a listed hole's bin isn't empty")
  if index < heap.size {
    sift(edit heap, edit @places, index, last)
  } else if heap.is_empty() {
    @used_bins.remove(bin)
  }
}

// Returns a hole of at least `size` from the lowest bin that has one, or none if no hole is that
// large. It prefers a bin's last entry, which is the cheapest to remove.
pub fn Bins.find(self, size: Size) -> u32? {
  claim if result is some(id) { @size_of(id) >= max(size, 1) }
  claim if result is none {
    every id: u32 { @size_of(id) < max(size, 1) }
  }

  bin = bin_of(size)
  own = @heaps[bin][..]
  if own.last() is some(last) {
    if last.size >= size { return last.id }
    if own[0].size >= size { return own[0].id }
  }

  proof {
    first_is_largest(own)
    bins_go_by_size(size)
  }

  larger = @heaps[try @used_bins.next(bin)][..]
  larger[larger.size - 1].id
}

// Returns the size of the largest hole, or 0 if there are none.
pub fn Bins.largest(self) -> Size {
  claim every id: u32 { @size_of(id) <= result }
  claim result == 0 or any id: u32 { @size_of(id) == result }

  heap = @heaps[@used_bins.highest() else return 0][..]
  proof {
    first_is_largest(heap)
    bins_go_by_size(heap[0].size)
  }

  heap[0].size
}

// Says whether a hole that's listed has at least `size` bytes.
pub fn Bins.has_room(self, id: u32, size: Size) -> Bool {
  claim result == (@size_of(id) >= size)

  place = @places[id]
  @heaps[place.bin][place.index].size >= size
}

// Returns the id of every hole, in no particular order.
pub fn Bins.ids(self) -> List<u32> {
  claim every id: u32 { result.has(id) == (@size_of(id) > 0) }
  claim has_no_repeats(result)

  var ids = List<u32>(), bin = 0
  while @used_bins.next(bin) is some(next) {
    invariant lists_up_to(ids, @places, bin + 1, 0)

    prove every place in @places { not bin < place.bin < next } by {
      prove place.bin == 0 or @heaps[place.bin].size > 0
    }

    for index, entry in @heaps[next] {
      invariant lists_up_to(ids, @places, next, index)

      ids.push(entry.id)
    }

    bin = next
  }

  ids
}

// Each size below 32 has a bin to itself. A larger one goes by its five highest bits.
fn bin_of(size: Size) -> Bin {
  claim (result == 0) == (size == 0)

  shift = shift_of(size)
  shift * 16 + (size >> shift)
}

fn shift_of(size: Size) -> Int {
  claim 0 <= result <= 52 and size >> result < 32 and (result == 0 or size >> result >= 16)

  max(Int(u64(size).bit_width()) - 5, 0)
}

// Stores `entry` in place of the one at `from`, and moves it up or down until the heap is in order.
inline fn sift(edit heap: [Entry], edit places: [Place], from: Size, entry: Entry) {
  proved require from < heap.size and entry.id < places.size
  proved require is_indexed_but_for(heap, places, from, entry) and is_in_order_but_for(heap, from)
  claim is_indexed(heap, places, places[entry.id].bin) and is_in_order(heap)
  claim heap[places[entry.id].index] == entry
  claim only_moved(heap, places, old heap, old places, entry)

  var at = from
  while at > 0 and heap[(at - 1) / 2].size < entry.size {
    // Only the place that the entry has reached may be wrong.
    invariant is_indexed_but_for(heap, places, at, entry) and is_in_order_but_for(heap, at)

    parent = (at - 1) / 2
    store(edit heap, edit places, at, heap[parent])
    at = parent
  }

  while 2 * at + 1 < heap.size {
    invariant is_indexed_but_for(heap, places, at, entry) and is_in_order_but_for(heap, at)
    invariant at == 0 or heap[(at - 1) / 2].size >= entry.size

    var child = 2 * at + 1
    if child + 1 < heap.size and heap[child + 1].size > heap[child].size { child += 1 }
    if heap[child].size <= entry.size { break }
    store(edit heap, edit places, at, heap[child])
    at = child
  }

  store(edit heap, edit places, at, entry)
}

inline fn store(edit heap: [Entry], edit places: [Place], at: Int, entry: Entry) {
  heap[at] = entry
  places[entry.id].index = u32(at)
}

// The size that an id is listed with, or 0 if it isn't listed.
pub spec fn Bins.size_of(self, id: u32) -> Int {
  if @places.get(id) is some(place) and place.bin != 0 {
    @heaps[place.bin][place.index].size
  } else {
    0
  }
}

pub spec fn has_no_repeats(ids: [u32]) -> Bool {
  every j in 0..ids.size {
    every i in 0..j { ids[i] != ids[j] }
  }
}
