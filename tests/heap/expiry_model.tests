// Waiters with all kinds of limits share a core with a task that makes calls and often stalls them.
// A ledger says what has become of each request, by the clock alone, and the heap has to agree.
import sim
import tasks
import /fairheap { Heap, Memory, NotServed, Request }
import /report { Report }
import ../helpers { expect_nothing_left }

const capacity = 8

type Bytes = Int where 1 <= it <= capacity
type Millis = Int where 0 <= it <= 6

// A waiter gets in line at `start`, and begins its wait at once.
data Plan { start: Millis, size: Bytes, timeout: Millis?, deadline: Millis? }

type Step =
  | stall(Millis)
  | rest(Millis)
  | request(Bytes)
  | probe(Bytes)
  | drop(u8)
  | cancel(u8)
  | report

type Fate = waiting | served | canceled | expired
data Entry { size: Size, expiry: MonotonicTime, fate: Fate = :waiting }

shared port Requests = Ledger { add, remove, fate_of, cancel, check }

// The requests that are in line, hold a block, or are yet to learn that they never will.
type Ledger { entries: Map<Int, Entry> = Map() }

fn Ledger.add(edit self, number: Int, entry: Entry) { @entries[number] = entry }

fn Ledger.remove(edit self, number: Int) { _ = @entries.swap_remove(number) }

fn Ledger.fate_of(self, number: Int) -> Fate? {
  entry = try @entries.get(number)
  if entry.fate is :waiting and entry.expiry <= Clock.monotonic() { :expired } else { entry.fate }
}

fn Ledger.cancel(edit self, number: Int) { @entries[number].fate = :canceled }

// This follows every call at once, so a request that has left the line in time was served.
fn Ledger.check(edit self, report: Report) -> Bool {
  listed = report.waiters.map(waiter => waiter.number)
  for number in @entries.keys() {
    if @fate_of(number) == :waiting and not listed.has(number) { @entries[number].fate = :served }
  }

  listed.all(number => @fate_of(number) == :waiting)
    and report.used
      == @entries.values().sum(each => if each.fate is :served { each.size } else { 0 })
}

fn check() { expect Requests.check(fairheap.report()) }

fn duration(limit: Millis?) -> Duration {
  if limit is some(ms) { 1ms * ms } else { forever }
}

// Gets in line. Nothing expires before its wait has begun, so the caller has to begin that at once.
fn join(size: Size, limit: Duration = forever) -> Request {
  request = fairheap.request(size)
  entry = Entry { size, expiry: Clock.monotonic() + forever }
  Requests.add(request.number(), entry)
  check()
  if Requests.fate_of(request.number()) == :waiting {
    Requests.add(request.number(), Entry { ..entry, expiry: Clock.monotonic() + limit })
  }

  request
}

fn wait_by(plan: Plan) {
  _ = tasks.sleep(1ms * plan.start)
  tasks.limit_waits(duration(plan.deadline), () => {
    request = join(plan.size, min(duration(plan.timeout), duration(plan.deadline)))
    number = request.number()
    failure: NotServed? = {
      request.wait(duration(plan.timeout)).free()
      none
    } catch NotServed(why) {
      why
    }

    match Requests.fate_of(number) else panic("it's in the ledger") {
      :served => expect failure == if tasks.is_canceled() { NotServed.timed_out } else { none }
      :canceled => expect failure == :canceled
      :expired => expect failure == :timed_out
      :waiting => panic("the wait ended early")
    }

    Requests.remove(number)
    check()
  })
}

fn take_steps(steps: [Step]) {
  var held = List<Request>()
  for step in steps {
    match step {
      :stall(ms) => {
        sim.block_core(1ms * ms)
        continue
      }
      :rest(ms) => {
        _ = tasks.sleep(1ms * ms)
        continue
      }
      :request(size) => held.push(join(size))
      :probe(size) => probe(size)
      :drop(pick) => if not held.is_empty() { drop(held.remove(Int(pick) % held.size)) }
      :cancel(pick) => cancel(1 + Int(pick) % 8)
      :report => {}
    }

    check()
  }

  for request in take held { drop(request) }
}

// Room that's refused now is still refused once a report has shown who is really waiting.
fn probe(size: Size) {
  was_served = has_room(size)
  check()
  expect was_served or not has_room(size)
}

fn has_room(size: Size) -> Bool {
  _ = fairheap.allocate(size, timeout: 0s) catch NotServed(_) { return false }
  true
}

fn drop(take request: Request) {
  Requests.remove(request.number())
  _ = take request
  check()
}

fn cancel(number: Int) {
  if fairheap.cancel(number) {
    expect Requests.fate_of(number) == :waiting
    Requests.cancel(number)
  } else {
    check()
    expect Requests.fate_of(number) != :waiting
  }
}

type Plans = List<Plan> where it.size <= 6

test "no call serves an expired request, shows it or keeps its claim" (
  first: Bytes,
  plans: Plans,
  steps: List<Step>,
  patience: u8,
) {
  sim.set_max_delay(0ms)
  with Memory = Heap.new(capacity, Int(patience) % 2), Requests = Ledger {} {
    _ = tasks.all(
      () => take_steps([Step.request(first), :rest(3)] + steps),
      () => tasks.each_index(plans.size, index => wait_by(plans[index])),
    )

    expect_nothing_left()
  }
}
