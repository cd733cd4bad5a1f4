// When each waiter's time runs out. Finding those that are overdue doesn't look at the rest.
import sorted { SortedMap }

pub type Deadlines {
  by_number: Map<Int, MonotonicTime> = Map(),
  by_time: SortedMap<(MonotonicTime, Int), ()> = SortedMap.new(),
}

pub fn Deadlines.new() -> Deadlines { Deadlines {} }

pub fn Deadlines.is_empty(self) -> Bool { @by_number.is_empty() }

pub fn Deadlines.set(edit self, number: Int, deadline: MonotonicTime) {
  @remove(number)
  @by_number[number] = deadline
  _ = @by_time.put((deadline, number), ())
}

pub fn Deadlines.remove(edit self, number: Int) {
  if @by_number.swap_remove(number) is some(deadline) { _ = @by_time.remove((deadline, number)) }
}

// Removes the deadlines up to and including `now`, and returns whose they were.
pub fn Deadlines.take_overdue(edit self, now: MonotonicTime) -> List<Int> {
  var overdue = List<Int>()
  while @by_time.first()?.key is some((deadline, number)) and deadline <= now {
    overdue.push(number)
    @remove(number)
  }

  overdue
}
