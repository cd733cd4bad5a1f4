// The requests that had to wait, until their callers have taken the answer.
import tasks { Notify }
import ./allocator { Block }
import ./internals/deadlines { Deadlines }

// How a wait ended. A request `gave_up` if its own task stopped waiting before any other answer
// came.
internal type Answer = served(Block) | canceled | timed_out | gave_up

// Each has its own `wake`, so that serving one disturbs no other.
type Sleeper { wake: Notify, answer: Answer? = none }

internal type Sleepers {
  by_number: Map<Int, Sleeper> = Map(),
  // When the waits that have a limit run out.
  internal readonly deadlines: Deadlines = Deadlines.new(),
}
  // Only a request that's yet to be answered has a deadline.
  claim every number: Int {
    @deadlines.of(number) is none
      or (@by_number.get(number) is some(sleeper) and sleeper.answer is none)
  }

internal fn Sleepers.new() -> Sleepers {
  claim every number: Int { not result.has(number) }

  Sleepers {}
}

internal fn Sleepers.is_empty(self) -> Bool { @by_number.is_empty() }

internal fn Sleepers.has(self, number: Int) -> Bool { @by_number.has(number) }

internal fn Sleepers.is_answered(self, number: Int) -> Bool {
  @by_number[number].answer is not none
}

// Returns what the request's thread should sleep on.
internal fn Sleepers.add(edit self, number: Int) -> Notify {
  claim @is_pending(number) and identical(@deadlines, old @deadlines)
  claim every other: Int { other == number or @keeps_answer(old self, other) }

  wake = Notify.new()
  @by_number[number] = Sleeper { wake }
  wake
}

// Does nothing to a request that has its answer already.
internal fn Sleepers.set_deadline(edit self, number: Int, deadline: MonotonicTime) {
  claim identical(@by_number, old @by_number)
  claim if @is_pending(number) { @deadlines.of(number) == deadline }
  claim every other: Int {
    other == number or @deadlines.of(other) == (old @deadlines).of(other)
  }

  if not @is_answered(number) { @deadlines.set(number, deadline) }
}

internal fn Sleepers.answer(edit self, number: Int, answer: Answer) {
  claim (old self).has(number) and @answer_to(number) == answer
  claim every other: Int { other == number or @leaves_alone(old self, other) }

  record(edit @by_number[number], edit @deadlines, number, answer)
}

// A block is placed before its thread wakes, so the thread never wakes to find the room gone.
internal fn Sleepers.answer_served(edit self, served: [Block]) {
  claim @has_answered(old self, served)

  for index, block in served {
    invariant @has_answered(old self, served[..index])

    @answer(block.number, :served(block))
  }
}

// Answers the requests whose deadlines are up to and including `now`, and returns their numbers.
internal fn Sleepers.answer_overdue(edit self, now: MonotonicTime) -> List<Int> {
  claim every number: Int {
    result.has(number) == (old @deadlines).is_overdue(number, now)
  }

  claim @has_timed_out(old self, result)

  var overdue = List<Int>()
  while @deadlines.first_overdue(now) is some(number) {
    invariant @has_timed_out(old self, overdue)

    overdue.push(number)
    @answer(number, :timed_out)
  }

  overdue
}

// Forgets a request, and returns its answer. If it had none, it has now given up.
internal fn Sleepers.take_answer(edit self, number: Int) -> Answer {
  claim (old self).has(number) and not @has(number)
  claim result == ((old self).answer_to(number) else Answer.gave_up)
  claim every other: Int { other == number or @leaves_alone(old self, other) }

  var sleeper = @by_number.swap_remove(number) else panic("an answer is only taken once")
  if sleeper.answer is some(answer) { return answer }
  record(edit sleeper, edit @deadlines, number, :gave_up)
  :gave_up
}

// Every answer is recorded here, which ends its request's deadline.
inline fn record(edit sleeper: Sleeper, edit deadlines: Deadlines, number: Int, answer: Answer) {
  deadlines.remove(number)
  sleeper.answer = answer

  // One that has timed out is woken by its own timer, and one that gave up is awake.
  if answer is :served(_) | :canceled { sleeper.wake.wake_all() }
}

// The claims above are written in these terms.

internal spec fn Sleepers.answer_to(self, number: Int) -> Answer? {
  (try @by_number.get(number)).answer
}

internal spec fn Sleepers.is_pending(self, number: Int) -> Bool {
  @has(number) and @answer_to(number) is none
}

// Whether a request is here just if it was before, with the same answer or with none as before.
internal spec fn Sleepers.keeps_answer(self, before: Sleepers, number: Int) -> Bool {
  @has(number) == before.has(number) and @answer_to(number) == before.answer_to(number)
}

spec fn Sleepers.leaves_alone(self, before: Sleepers, number: Int) -> Bool {
  @keeps_answer(before, number) and @deadlines.of(number) == before.deadlines.of(number)
}

// Whether each request that has a block in `served` has been told so, and no other has changed.
spec fn Sleepers.has_answered(self, before: Sleepers, served: [Block]) -> Bool {
  every number: Int {
    if any block in served { block.number == number } {
      before.has(number)
        and @answer_to(number) is some(:served(block))
        and block.number == number
        and served.has(block)
    } else {
      @leaves_alone(before, number)
    }
  }
}

spec fn Sleepers.has_timed_out(self, before: Sleepers, numbers: [Int]) -> Bool {
  every number: Int {
    if numbers.has(number) {
      @answer_to(number) == :timed_out
    } else {
      @leaves_alone(before, number)
    }
  }
}
