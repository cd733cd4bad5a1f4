// An index of holes by size.
//
// As in TLSF, each power of two is split into 16 bins, and a bitmap says which bins are in use.
// TLSF may overlook a hole that only just fits, which here would leave a thread asleep beside room
// that it could use. So each bin is also a max-heap, and a search is exact in constant time. Adding
// or removing a hole takes constant time on average, and logarithmic time at worst.

const word_count = 14
const bin_count = 64 * word_count

type Bin = Int where 0 <= it < bin_count

type Entry { size: Size, id: u32 }

// Where an id's entry is. A hole is never empty, so bin 0 stands for an id that has no entry.
type Place { bin: u32, index: u32 }

pub type Bins {
  heaps: List<List<Entry>>,
  places: List<Place>,  // This is indexed by id.
  used_bins: [u64; word_count],
  used_words: u64,
}

pub fn Bins.new() -> Bins {
  Bins {
    heaps: List.filled_by(bin_count, _ => List<Entry>()),
    places: [],
    used_bins: [u64(0); word_count],
    used_words: 0,
  }
}

// Lists a hole under an id that isn't listed yet. Memory grows with the largest id.
pub fn Bins.add(edit self, id: u32, size: Size) {
  require size > 0

  if id >= @places.size { @places.grow_to(Int(id) + 1, Place { bin: 0, index: 0 }) }
  bin = bin_of(size)
  edit heap = @heaps[bin]
  entry = Entry { size, id }
  heap.push(entry)
  @places[id].bin = u32(bin)
  sift(edit heap, edit @places, heap.size - 1, entry)
  @used_bins[bin >> 6] |= bit(bin & 63)
  @used_words |= bit(bin >> 6)
}

// Takes a hole off the index, if it's there.
pub fn Bins.remove(edit self, id: u32) {
  place = @places.get(id) else return
  bin = Int(place.bin)
  index = Int(place.index)
  if bin == 0 { return }

  @places[id].bin = 0
  edit heap = @heaps[bin]
  last = heap.pop() else panic("a listed hole's bin isn't empty")
  if index < heap.size {
    sift(edit heap, edit @places, index, last)
  } else if heap.is_empty() {
    @used_bins[bin >> 6] &= ~bit(bin & 63)
    if @used_bins[bin >> 6] == 0 { @used_words &= ~bit(bin >> 6) }
  }
}

// Returns a hole of at least `size` from the lowest bin that has one, or none if no hole is that
// large. It prefers a bin's last entry, which is the cheapest to remove.
pub fn Bins.find(self, size: Size) -> u32? {
  bin = bin_of(size)
  own = @heaps[bin][..]
  if own.last() is some(last) {
    if last.size >= size { return last.id }
    if own[0].size >= size { return own[0].id }
  }

  larger = @heaps[try @used_bin_after(bin)][..]
  larger[larger.size - 1].id
}

// Returns the size of the largest hole, or 0 if there are none.
pub fn Bins.largest(self) -> Size {
  if @used_words == 0 { return 0 }
  word = highest_bit(@used_words)
  @heaps[word * 64 + highest_bit(@used_bins[word])][0].size
}

// Returns the id of every hole, in no particular order.
pub fn Bins.ids(self) -> List<u32> {
  var ids = List<u32>(), bin = 0
  while @used_bin_after(bin) is some(next) {
    for entry in @heaps[next] { ids.push(entry.id) }
    bin = next
  }

  ids
}

fn Bins.used_bin_after(self, bin: Bin) -> Int? {
  word = bin >> 6
  later_bins = @used_bins[word] & bits_above(bin & 63)
  if later_bins != 0 { return word * 64 + lowest_bit(later_bins) }

  later_words = @used_words & bits_above(word)
  if later_words == 0 { return none }
  next_word = lowest_bit(later_words)
  next_word * 64 + lowest_bit(@used_bins[next_word])
}

// Each size below 32 has a bin to itself. A larger one goes by its five highest bits.
fn bin_of(size: Size) -> Bin {
  shift = max(Int(u64(size).bit_width()) - 5, 0)
  shift * 16 + (size >> shift)
}

// Stores `entry` in place of the one at `from`, and moves it up or down until the heap is in order.
inline fn sift(edit heap: [Entry], edit places: [Place], from: Size, entry: Entry) {
  var at = from
  while at > 0 and heap[(at - 1) / 2].size < entry.size {
    parent = (at - 1) / 2
    store(edit heap, edit places, at, heap[parent])
    at = parent
  }

  while 2 * at + 1 < heap.size {
    var child = 2 * at + 1
    if child + 1 < heap.size and heap[child + 1].size > heap[child].size { child += 1 }
    if heap[child].size <= entry.size { break }
    store(edit heap, edit places, at, heap[child])
    at = child
  }

  store(edit heap, edit places, at, entry)
}

inline fn store(edit heap: [Entry], edit places: [Place], at: Int, entry: Entry) {
  heap[at] = entry
  places[entry.id].index = u32(at)
}

fn bit(position: Int) -> u64 { u64(1) << position }

fn bits_above(position: Int) -> u64 { ~u64(1) <<% position }

fn lowest_bit(bits: u64) -> Int { Int(bits.trailing_zeros()) }

fn highest_bit(bits: u64) -> Int { Int(bits.bit_width()) - 1 }
