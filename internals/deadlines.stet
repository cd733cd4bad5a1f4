// When each waiter's time runs out. Finding those that are overdue doesn't look at the rest.
import sorted { SortedMap }

pub type Deadlines {
  by_number: Map<Int, MonotonicTime> = Map(),
  by_time: SortedMap<(MonotonicTime, Int), ()> = SortedMap.new(),
}
  claim @by_time.is_valid()
  claim every number, deadline in @by_number { @by_time.has((deadline, number)) }
  claim every entry in @by_time.entries() { @by_number.get(entry.key.1) == entry.key.0 }

pub fn Deadlines.new() -> Deadlines {
  claim every number: Int { result.of(number) is none }

  Deadlines {}
}

pub fn Deadlines.is_empty(self) -> Bool { @by_number.is_empty() }

pub fn Deadlines.set(edit self, number: Int, deadline: MonotonicTime) {
  claim every each: Int {
    @of(each) == if each == number { deadline } else { (old self).of(each) }
  }

  @remove(number)
  @by_number[number] = deadline
  _ = @by_time.put((deadline, number), ())
}

pub fn Deadlines.remove(edit self, number: Int) {
  claim every each: Int {
    @of(each) == if each == number { none } else { (old self).of(each) }
  }

  if @by_number.swap_remove(number) is some(deadline) { _ = @by_time.remove((deadline, number)) }
}

// Returns whose deadline is the earliest, if that's at or before `now`.
pub fn Deadlines.first_overdue(self, now: MonotonicTime) -> Int? {
  claim if result is some(number) { @is_overdue(number, now) }
  claim every number: Int {
    if @is_overdue(number, now) { result is not none }
  }

  (deadline, number) = try @by_time.first()?.key
  if deadline <= now { number } else { none }
}

pub spec fn Deadlines.of(self, number: Int) -> MonotonicTime? { @by_number.get(number) }

pub spec fn Deadlines.is_overdue(self, number: Int, now: MonotonicTime) -> Bool {
  @of(number) is some(deadline) and deadline <= now
}
