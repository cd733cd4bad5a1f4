// A plain heap with an owner for each byte, written from the rules in NOTES.md. It decides who is
// served and who claims, and when. The rules leave some choice of where, so it takes each place
// from the real allocator and checks it.
import random
import ../allocator { Allocator, Block, NotWaiting }
import ../report { Report }

const nobody = 0

data Waiter { number: Int, size: Size, overtaken: Int = 0, claim_start: Size? = none }

type Model {
  patience: Size,
  owners: List<Int>,
  claimants: List<Int>,
  waiters: List<Waiter> = [],
  last_number: Int = 0,
}

fn Model.new(capacity: Size, patience: Size) -> Model {
  Model {
    patience,
    owners: List.filled(capacity, nobody),
    claimants: List.filled(capacity, nobody),
  }
}

fn Model.may_use(self, number: Int, at: Int) -> Bool {
  @owners[at] == nobody and (@claimants[at] == nobody or @claimants[at] == number)
}

fn Model.fits(self, waiter: Waiter) -> Bool {
  var run = 0
  for at in 0..@owners.size {
    run = if @may_use(waiter.number, at) { run + 1 } else { 0 }
    if run == waiter.size { return true }
  }

  false
}

fn Model.live_bytes(self, start: Int, size: Size) -> Int {
  @owners[start..start + size].count(owner => owner != nobody)
}

fn Model.is_unclaimed(self, start: Int, size: Size) -> Bool {
  @claimants[start..start + size].all(claimant => claimant == nobody)
}

// Returns the fewest live bytes in any stretch that could be claimed.
fn Model.fewest_live_bytes(self, size: Size) -> Int? {
  List
    .filled_by(@owners.size - size + 1, start => start)
    .filter(start => @is_unclaimed(start, size))
    .map(start => @live_bytes(start, size))
    .min()
}

fn Model.dismiss(edit self, number: Int) {
  @waiters.retain(waiter => waiter.number != number)
  for edit claimant in @claimants {
    if claimant == number { claimant = nobody }
  }
}

fn Model.serve(edit self, take waiter: Waiter, edit served: List<Block>) {
  index = served.find_where(block => block.number == waiter.number)
    else panic("request {waiter.number} should have been served")
  block = served.remove(index)
  expect block.size == waiter.size
  for at in block.offset..block.offset + block.size {
    expect @may_use(block.number, at)
    @owners[at] = block.number
  }

  @dismiss(waiter.number)
  for edit other in @waiters { other.overtaken += Int(other.number < waiter.number) }
}

// Makes the one change that's due next, or returns false if none is.
fn Model.advance(edit self, real: Allocator, edit served: List<Block>) -> Bool {
  for waiter in copy @waiters {
    if waiter.claim_start is some(start) and @live_bytes(start, waiter.size) == 0 {
      expect served.any(block => block.number == waiter.number and block.offset == start)
      @serve(waiter, edit served)
      return true
    }
  }

  for index, waiter in copy @waiters {
    if @fits(waiter) {
      @serve(waiter, edit served)
      return true
    }

    has_turn = @waiters.find_where(each => each.claim_start is none) == index
    if has_turn
        and waiter.overtaken >= @patience
        and @fewest_live_bytes(waiter.size) is some(fewest) {
      stretch = real.claim_of(waiter.number) else panic("request {waiter.number} should claim")
      expect stretch.end - stretch.start == waiter.size
      expect @is_unclaimed(stretch.start, waiter.size)
      expect @live_bytes(stretch.start, waiter.size) == fewest
      @claimants[stretch.start..stretch.end].fill(waiter.number)
      @waiters[index].claim_start = stretch.start
      return true
    }
  }

  false
}

// Returns the numbers of the blocks that own any of the chosen bytes, in order of address.
fn Model.blocks_where(self, is_chosen: fn(Int) -> Bool) -> List<Int> {
  var numbers = List<Int>()
  for at, owner in @owners {
    if owner != nobody and is_chosen(at) { numbers.push_unique(owner) }
  }

  numbers
}

fn Model.check_report(self, report: Report) {
  expect report.capacity == @owners.size and report.used == @live_bytes(0, @owners.size)
  expect report.waiters.size == @waiters.size
  for index, shown in report.waiters {
    Waiter { number, size, overtaken, claim_start } = @waiters[index]
    expect (shown.number, shown.size, shown.overtaken) == (number, size, overtaken)
    blocks = match shown.standing {
      :claimed(stretch) => {
        expect claim_start == stretch.start and stretch.end == stretch.start + size
        @blocks_where(at => @claimants[at] == number)
      }
      :would_claim(stretch) => {
        expect claim_start is none and stretch.end == stretch.start + size
        expect @is_unclaimed(stretch.start, size)
        expect @live_bytes(stretch.start, size) == @fewest_live_bytes(size)
        @blocks_where(at => stretch.start <= at < stretch.end)
      }
      :behind_claims => {
        expect claim_start is none and @fewest_live_bytes(size) is none
        @blocks_where(at => @claimants[at] != nobody)
      }
    }

    // Nobody waits on nothing.
    expect shown.blocks.map(block => block.number) == blocks and not blocks.is_empty()
  }
}

// Checks that the real allocator has served just those that it should, and has the same claims.
fn Model.catch_up(edit self, real: Allocator, take served: List<Block>) {
  while @advance(real, edit served) {}
  expect served.is_empty()
  expect real.used() == @live_bytes(0, @owners.size)
  for waiter in @waiters {
    expect real.claim_of(waiter.number)?.start == waiter.claim_start
  }
}

// A step's number picks among the live blocks or the waiters, or is a size. For `cancel_all`,
// each of its bits picks a waiter.
type Step = request(u16) | free(u16) | cancel(u16) | cancel_all(u16)

fn run(capacity: Size, patience: Size, steps: [Step]) {
  var real = Allocator.new(capacity, patience), model = Model.new(capacity, patience)
  var live = List<Block>()
  for index, step in steps {
    var served = List<Block>()
    match step {
      :request(pick) => {
        size = 1 + Int(pick) % capacity
        model.last_number += 1
        model.waiters.push(Waiter { number: model.last_number, size })
        match real.request(size) {
          :served(block) => served.push(block)
          :waiting(number) => expect number == model.last_number
        }
      }
      :free(pick) => if not live.is_empty() {
        block = live.remove(Int(pick) % live.size)
        model.owners[block.offset..block.offset + block.size].fill(nobody)
        served = real.free(block)
      }
      :cancel(pick) => if not model.waiters.is_empty() {
        number = model.waiters[Int(pick) % model.waiters.size].number
        model.dismiss(number)
        served = real.cancel(number)
        expect real.claim_of(number) is none and real.cancel(number) fails NotWaiting { .. }
      }
      :cancel_all(picks) => {
        numbers = model.waiters
          .map(waiter => waiter.number)
          .filter(number => ((picks >> (number % 16)) & 1) == 1)
        for number in numbers { model.dismiss(number) }
        served = real.cancel_all(numbers)
      }
    }

    live.extend(served)
    model.catch_up(real, served)

    // Checking a report is slow, so a larger heap's is checked less often.
    if index % capacity.ceil_div(16) == 0 { model.check_report(real.report()) }
  }

  // Whatever has happened, freeing the blocks serves everyone, and leaves the heap in one piece.
  while live.pop() is some(block) {
    model.owners[block.offset..block.offset + block.size].fill(nobody)
    served = real.free(block)
    live.extend(served)
    model.catch_up(real, served)
  }

  expect model.waiters.is_empty() and real.request(capacity) is :served(_)
}

test "a tiny heap follows the rules" (steps: List<Step>, capacity: u8, patience: u8) {
  run(1 + Int(capacity) % 12, Int(patience) % 4, steps)
}

// Mostly small requests, so that the heap is cut into many pieces and has several claims at once.
fn busy_steps(seed: u32, capacity: Size, count: Size) -> List<Step> {
  var rng = random.new(seed)
  List.filled_by(count, _ => match rng.below(41) {
    0 | 1 => Step.cancel(u16(rng.below(1000)))
    2 | 3 => :request(u16(rng.below(capacity / (1 + rng.below(4)))))
    4..=21 => :request(u16(rng.below(capacity / 8)))
    22 => :cancel_all(u16(rng.below(1 << 16) & rng.below(1 << 16)))
    else => :free(u16(rng.below(1000)))
  })
}

test "a busy heap follows the rules" (seed: u32, patience: u8) {
  set_time_limit(120s)
  run(48, Int(patience) % 6, busy_steps(seed, 48, 300))
}

test "so does one that's large enough for sizes to share a bin" (seed: u32, patience: u8) {
  set_time_limit(120s)
  run(400, Int(patience) % 6, busy_steps(seed, 400, 100))
}
