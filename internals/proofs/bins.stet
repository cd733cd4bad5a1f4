// What the index keeps true inside, and the lemmas that its proofs use.
part of bins

// Whether a bin's entries belong in it, and they and their places point to each other.
spec fn is_indexed(heap: [Entry], places: [Place], bin: Int) -> Bool {
  (every index, entry in heap {
    is_placed(entry, places, bin) and places[entry.id].index == index
  })
    and every id, place in places {
      if place.bin == bin { place.index < heap.size and heap[place.index].id == id }
    }
}

// The same, while `moving` is out of its bin's heap, and the slot at `gap` is out of date.
spec fn is_indexed_but_for(heap: [Entry], places: [Place], gap: Int, moving: Entry) -> Bool {
  bin = bin_of(moving.size)
  is_placed(moving, places, bin)
    and (every index, entry in heap {
      if index != gap {
        is_placed(entry, places, bin) and places[entry.id].index == index and entry.id != moving.id
      }
    })
    and every id, place in places {
      if place.bin == bin and id != moving.id {
        place.index < heap.size and place.index != gap and heap[place.index].id == id
      }
    }
}

spec fn is_placed(entry: Entry, places: [Place], bin: Int) -> Bool {
  bin_of(entry.size) == bin and entry.id < places.size and places[entry.id].bin == bin
}

spec fn is_in_order(heap: [Entry]) -> Bool {
  every child in 1..heap.size { heap[(child - 1) / 2].size >= heap[child].size }
}

// The same, if the children of the slot at `gap` count as its parent's.
spec fn is_in_order_but_for(heap: [Entry], gap: Int) -> Bool {
  every child in 1..heap.size {
    parent = (child - 1) / 2
    if parent == gap {
      gap == 0 or heap[(gap - 1) / 2].size >= heap[child].size
    } else {
      child == gap or heap[parent].size >= heap[child].size
    }
  }
}

// Whether every id but `moving`'s has the bin and the size that it had.
spec fn only_moved(
  heap: [Entry],
  places: [Place],
  old_heap: [Entry],
  old_places: [Place],
  moving: Entry,
) -> Bool {
  places.size == old_places.size and every id, place in places {
    was = old_places[id]
    place.bin == was.bin
      and if was.bin != bin_of(moving.size) {
        place.index == was.index
      } else {
        id == moving.id
          or (place.index < heap.size
            and was.index < old_heap.size
            and heap[place.index].size == old_heap[was.index].size)
      }
  }
}

// Whether `ids` has each id that's placed before the given bin and index, once, and no other.
spec fn lists_up_to(ids: [u32], places: [Place], bin: Int, index: Int) -> Bool {
  has_no_repeats(ids)
    and (every id in ids { id < places.size and comes_before(places[id], bin, index) })
    and every id, place in places {
      if comes_before(place, bin, index) {
        any listed in ids { listed == id }
      }
    }
}

spec fn comes_before(place: Place, bin: Int, index: Int) -> Bool {
  place.bin > 0 and (place.bin < bin or (place.bin == bin and place.index < index))
}

proof fn first_is_largest(heap: [Entry]) {
  require is_in_order(heap)
  claim every entry in heap { entry.size <= heap[0].size }
}

proof fn bins_go_by_size(size: Size) {
  claim every other: Size {
    if bin_of(other) != bin_of(size) { (bin_of(other) < bin_of(size)) == (other < size) }
  } by {
    bins_are_in_order(min(size, other), max(size, other))
  }
}

proof fn bins_are_in_order(smaller: Size, larger: Size) {
  require smaller <= larger
  claim bin_of(smaller) <= bin_of(larger)

  prove shift_of(smaller) <= shift_of(larger)
}
