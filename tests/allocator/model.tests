// A plain heap with an owner for each byte, written from the rules in NOTES.md and README.md. It
// decides who is served and who claims, and when. The rules leave some choice of where, so it takes
// each place from the real allocator and checks it.
import random
import /allocator { Allocator, Block, NoRoom, NotLive, NotWaiting }
import /internals/stretches { Stretch }
import /report { Report }

const nobody = 0

data Waiter {
  number: Int,
  size: Size,
  wants_lasting: Bool,
  overtaken: Int = 0,
  claim_start: Size? = none,
}

type Model {
  patience: Size,
  owners: List<Int>,
  claimants: List<Int>,
  waiters: List<Waiter> = [],
  lasting: Set<Int> = Set(),
  last_number: Int = 0,
  // The waiters for which `brief_claim` was needed.
  brief_claimants: List<Int> = [],
}

fn Model.new(capacity: Size, patience: Size) -> Model {
  Model {
    patience,
    owners: List.filled(capacity, nobody),
    claimants: List.filled(capacity, nobody),
  }
}

fn Model.may_use(self, number: Int, at: Int) -> Bool {
  @owners[at] == nobody and (@claimants[at] == nobody or @claimants[at] == number)
}

fn Model.is_lasting(self, at: Int) -> Bool { @lasting.has(@owners[at]) }

// Returns the highest offset at which `size` bytes in a row are all chosen.
fn Model.highest_run(self, size: Size, is_chosen: fn(Int) -> Bool) -> Int? {
  var run = 0
  for at in reverse 0..@owners.size {
    run = if is_chosen(at) { run + 1 } else { 0 }
    if run == size { return at }
  }

  none
}

fn Model.highest_room(self, waiter: Waiter) -> Int? {
  @highest_run(waiter.size, at => @may_use(waiter.number, at))
}

fn Model.is_shut_out(self, size: Size) -> Bool {
  @highest_run(size, at => not @is_lasting(at)) is none
}

fn Model.live_bytes(self, start: Int, size: Size) -> Int {
  @owners[start..start + size].count(owner => owner != nobody)
}

fn Model.is_claimable(self, start: Int, size: Size) -> Bool {
  @claimants[start..start + size].all(claimant => claimant == nobody)
    and not @owners[start..start + size].any(owner => @lasting.has(owner))
}

// Returns the fewest live bytes in any stretch that could be claimed.
fn Model.fewest_live_bytes(self, size: Size) -> Int? {
  List
    .filled_by(@owners.size - size + 1, start => start)
    .filter(start => @is_claimable(start, size))
    .map(start => @live_bytes(start, size))
    .min()
}

fn Model.runs(self, is_chosen: fn(Int) -> Bool) -> List<Stretch> {
  var runs = List<Stretch>()
  for at in 0..@owners.size {
    if not is_chosen(at) { continue }
    if edit runs.last() is some(last) and last.end == at {
      last.end = at + 1
    } else {
      runs.push(Stretch { start: at, end: at + 1 })
    }
  }

  runs
}

// A waiter may claim, and be served in the same call once a younger claim has ended. The real
// allocator then no longer says which stretch it chose, so this asks its search.
fn Model.brief_claim(edit self, waiter: Waiter, served: [Block]) -> Stretch {
  expect served.any(block => block.number == waiter.number)
  @brief_claimants.push(waiter.number)
  regions = @runs(at => @is_claimable(at, 1))
  holes = @runs(at => @may_use(nobody, at))
  stretches.emptiest(regions, holes, waiter.size) else panic("there's a stretch")
}

fn Model.end_claim(edit self, number: Int) {
  for edit claimant in @claimants {
    if claimant == number { claimant = nobody }
  }

  if edit @waiters.first_where(waiter => waiter.number == number) is some(waiter) {
    waiter.claim_start = none
  }
}

fn Model.dismiss(edit self, number: Int) {
  @end_claim(number)
  @waiters.retain(waiter => waiter.number != number)
}

fn Model.free(edit self, block: Block) {
  @owners[block.offset..block.offset + block.size].fill(nobody)
  _ = @lasting.swap_remove(block.number)
}

fn Model.mark(edit self, block: Block, is_lasting: Bool) {
  if is_lasting {
    @lasting.add(block.number)
    for at in block.offset..block.offset + block.size {
      if @claimants[at] != nobody { @end_claim(@claimants[at]) }
    }
  } else {
    _ = @lasting.swap_remove(block.number)
  }
}

// Returns false if there's no room.
fn Model.resize(edit self, block: Block, size: Size) -> Bool {
  old_end = block.offset + block.size
  new_end = block.offset + size
  if size <= block.size {
    @owners[new_end..old_end].fill(nobody)
    return true
  }

  for at in old_end..new_end {
    if at == @owners.size or not @may_use(block.number, at) { return false }
  }

  @owners[old_end..new_end].fill(block.number)
  for edit waiter in @waiters { waiter.overtaken += 1 }
  true
}

fn Model.serve(edit self, take waiter: Waiter, edit served: List<Block>) {
  index = served.find_where(block => block.number == waiter.number)
    else panic("request {waiter.number} should have been served")
  block = served.remove(index)
  expect block.size == waiter.size
  for at in block.offset..block.offset + block.size {
    expect @may_use(block.number, at)
    @owners[at] = block.number
  }

  if waiter.wants_lasting { @lasting.add(waiter.number) }
  @dismiss(waiter.number)
  for edit other in @waiters { other.overtaken += Int(other.number < waiter.number) }
}

// Makes the one change that's due next, or returns false if none is.
fn Model.advance(edit self, real: Allocator, edit served: List<Block>) -> Bool {
  for waiter in copy @waiters {
    if waiter.claim_start is some(start) and @live_bytes(start, waiter.size) == 0 {
      expect served.any(block => block.number == waiter.number and block.offset == start)
      @serve(waiter, edit served)
      return true
    }
  }

  var is_turn_taken = false
  for index, waiter in copy @waiters {
    if @highest_room(waiter) is some(highest) {
      expect not waiter.wants_lasting
        or served.any(block => block.number == waiter.number and block.offset == highest)
      @serve(waiter, edit served)
      return true
    }

    if waiter.claim_start is not none or is_turn_taken or @is_shut_out(waiter.size) { continue }
    is_turn_taken = true
    if waiter.overtaken >= @patience and @fewest_live_bytes(waiter.size) is some(fewest) {
      stretch = real.claim_of(waiter.number) else @brief_claim(waiter, served)
      expect stretch.end - stretch.start == waiter.size
      expect @is_claimable(stretch.start, waiter.size)
      expect @live_bytes(stretch.start, waiter.size) == fewest
      @claimants[stretch.start..stretch.end].fill(waiter.number)
      @waiters[index].claim_start = stretch.start
      return true
    }
  }

  false
}

// Returns the numbers of the blocks that own any of the chosen bytes, in order of address.
fn Model.blocks_where(self, is_chosen: fn(Int) -> Bool) -> List<Int> {
  var numbers = List<Int>()
  for at, owner in @owners {
    if owner != nobody and is_chosen(at) { numbers.push_unique(owner) }
  }

  numbers
}

// Returns what's printed under a waiter that waits on `blocks`. `older` has each older waiter's.
fn Model.lines_for(self, blocks: List<Int>, older: [List<Int>]) -> List<Text> {
  if blocks.size > 10 and older.find(blocks) is some(index) {
    return ["  waits on the same blocks as #{@waiters[index].number}"]
  }

  blocks.map(number => {
    start = @owners.find(number) else panic("the block is live")
    end = start + @owners.count(owner => owner == number)
    kind = if @lasting.has(number) { ", which is lasting" } else { "" }
    "  waits on #{number} at {start}..{end}{kind}"
  })
}

fn Model.check_report(self, report: Report) {
  expect report.capacity == @owners.size and report.used == @live_bytes(0, @owners.size)
  lasting = @blocks_where(at => @is_lasting(at))
  expect report.lasting == @owners.count(owner => @lasting.has(owner))
  expect report.lasting_blocks.map(block => block.number) == lasting
  expect report.waiters.size == @waiters.size
  text = "{report}"
  printed = text.split_text("\n#").list()
  var lists = List<List<Int>>()
  for index, shown in report.waiters {
    Waiter { number, size, overtaken, claim_start, .. } = @waiters[index]
    expect shown.is_shut_out == @is_shut_out(size)
    awaited = report.blocks_of(shown)
    expect awaited.all(block => report.is_lasting(block) == @lasting.has(block.number))
    expect (shown.number, shown.size, shown.overtaken) == (number, size, overtaken)
    blocks = match shown.standing {
      :claimed(stretch) => {
        expect claim_start == stretch.start and stretch.end == stretch.start + size
        @blocks_where(at => @claimants[at] == number)
      }
      :would_claim(stretch) => {
        expect claim_start is none and stretch.end == stretch.start + size
        expect @is_claimable(stretch.start, size)
        expect @live_bytes(stretch.start, size) == @fewest_live_bytes(size)
        @blocks_where(at => stretch.start <= at < stretch.end)
      }
      :behind_claims => {
        expect claim_start is none and @fewest_live_bytes(size) is none
        if shown.is_shut_out { copy lasting } else { @blocks_where(at => @claimants[at] != nobody) }
      }
    }

    // Nobody waits on nothing.
    expect awaited.map(block => block.number) == blocks and not blocks.is_empty()
    expect printed[1 + index].lines()[1..].join("\n") == @lines_for(blocks, lists).join("\n")
    lists.push(blocks)
  }
}

// Checks that the real allocator has served just those that it should, and has the same claims.
fn Model.catch_up(edit self, real: Allocator, take served: List<Block>) {
  while @advance(real, edit served) {}
  expect served.is_empty()
  expect real.used() == @live_bytes(0, @owners.size)
  for waiter in @waiters {
    expect real.claim_of(waiter.number)?.start == waiter.claim_start
  }
}

// A step's number picks among the live blocks or the waiters, or is a size. For `cancel_all`,
// each of its bits picks a waiter. A resize's second number is how far the size changes.
type Step =
  | request(u16)
  | request_lasting(u16)
  | mark(u16, Bool)
  | resize(u16, i8)
  | free(u16)
  | cancel(u16)
  | cancel_all(u16)

// Takes the steps in both heaps, and returns the model as it is once every block has been freed.
fn run(capacity: Size, patience: Size, steps: [Step]) -> ignorable Model {
  var real = Allocator.new(capacity, patience), model = Model.new(capacity, patience)
  var live = List<Block>()
  for index, step in steps {
    var served = List<Block>()
    match step {
      :request(pick) | :request_lasting(pick) => {
        wants_lasting = step is :request_lasting(_)
        size = 1 + Int(pick) % capacity
        model.last_number += 1
        model.waiters.push(Waiter { number: model.last_number, size, wants_lasting })
        match real.request(size, wants_lasting) {
          :served(block) => served.push(block)
          :waiting(number) => expect number == model.last_number
        }
      }
      :mark(pick, is_lasting) => if not live.is_empty() {
        block = live[Int(pick) % live.size]
        model.mark(block, is_lasting)
        served = real.set_lasting(block, is_lasting)
      }
      :resize(pick, change) => if not live.is_empty() {
        edit block = live[Int(pick) % live.size]
        size = 1 + (block.size - 1 + change).floor_mod(capacity)
        if model.resize(block, size) {
          result = real.resize(block, size)
          expect (result.block.number, result.block.offset, result.block.size)
            == (block.number, block.offset, size)
          expect size == block.size or real.free(block) fails NotLive { .. }
          block = result.block
          served = result.served
        } else {
          expect real.resize(block, size) fails NoRoom { .. }
        }
      }
      :free(pick) => if not live.is_empty() {
        block = live.remove(Int(pick) % live.size)
        model.free(block)
        served = real.free(block)
      }
      :cancel(pick) => if not model.waiters.is_empty() {
        number = model.waiters[Int(pick) % model.waiters.size].number
        model.dismiss(number)
        served = real.cancel(number)
        expect real.claim_of(number) is none and real.cancel(number) fails NotWaiting { .. }
      }
      :cancel_all(picks) => {
        numbers = model.waiters
          .map(waiter => waiter.number)
          .filter(number => ((picks >> (number % 16)) & 1) == 1)
        for number in numbers { model.dismiss(number) }
        served = real.cancel_all(numbers)
      }
    }

    live.extend(served)
    model.catch_up(real, served)
    for block in live {
      expect real.is_lasting(block) == model.lasting.has(block.number)
    }

    // Checking a report is slow, so a larger heap's is checked less often.
    if index % capacity.ceil_div(16) == 0 { model.check_report(real.report()) }
  }

  // Whatever has happened, freeing the blocks serves everyone, and leaves the heap in one piece.
  while live.pop() is some(block) {
    model.free(block)
    served = real.free(block)
    live.extend(served)
    model.catch_up(real, served)
  }

  expect model.waiters.is_empty() and real.request(capacity) is :served(_)
  model
}

test "a tiny heap follows the rules" (steps: List<Step>, capacity: u8, patience: u8) {
  run(1 + Int(capacity) % 12, Int(patience) % 4, steps)
}

// Mostly small requests, so that the heap is cut into many pieces and has several claims at once.
fn busy_steps(seed: u32, capacity: Size, count: Size) -> List<Step> {
  var rng = random.new(seed)
  List.filled_by(count, _ => match rng.below(41) {
    0 | 1 => Step.cancel(u16(rng.below(1000)))
    2 | 3 => :request(u16(rng.below(capacity / (1 + rng.below(4)))))
    4..=21 => :request(u16(rng.below(capacity / 8)))
    22 => :cancel_all(u16(rng.below(1 << 16) & rng.below(1 << 16)))
    else => :free(u16(rng.below(1000)))
  })
}

test "a busy heap follows the rules" (seed: u32, patience: u8) {
  set_time_limit(120s)
  run(48, Int(patience) % 6, busy_steps(seed, 48, 300))
}

test "a heap that's large enough for sizes to share a bin follows the rules" (
  seed: u32,
  patience: u8,
) {
  set_time_limit(120s)
  run(400, Int(patience) % 6, busy_steps(seed, 400, 100))
}

// The same steps with marks among them, and with some of the requests for lasting blocks.
fn lasting_steps(seed: u32, capacity: Size, count: Size) -> List<Step> {
  var rng = random.new(seed +% 1), steps = List<Step>()
  for step in busy_steps(seed, capacity, count) {
    if rng.chance(0.3) { steps.push(:mark(u16(rng.below(1000)), rng.chance(0.4))) }
    steps.push(
      if step is :request(pick) and rng.chance(0.15) { :request_lasting(pick) } else { step }
    )
  }

  steps
}

test "a busy heap with lasting blocks follows the rules" (seed: u32, patience: u8) {
  set_time_limit(120s)
  run(48, Int(patience) % 6, lasting_steps(seed, 48, 300))
}

test "a large heap with lasting blocks follows the rules" (seed: u32, patience: u8) {
  set_time_limit(120s)
  run(400, Int(patience) % 6, lasting_steps(seed, 400, 100))
}

// The same steps with resizes among them, most of them by a few bytes.
fn resizing_steps(seed: u32, capacity: Size, count: Size) -> List<Step> {
  var rng = random.new(seed +% 2), steps = List<Step>()
  for step in lasting_steps(seed, capacity, count) {
    if rng.chance(0.6) {
      most = capacity / if rng.chance(0.2) { 4 } else { 16 }
      steps.push(:resize(u16(rng.below(1000)), i8(rng.below(2 * most + 1) - most)))
    }

    steps.push(step)
  }

  steps
}

test "a busy heap whose blocks change size follows the rules" (seed: u32, patience: u8) {
  set_time_limit(120s)
  run(48, Int(patience) % 6, resizing_steps(seed, 48, 200))
}

test "a large heap whose blocks change size follows the rules" (seed: u32, patience: u8) {
  set_time_limit(120s)
  run(400, Int(patience) % 6, resizing_steps(seed, 400, 70))
}

// Tiny blocks and then a line of large requests, so that the lists in a report are long, and are
// often the same or nearly so.
fn crowding_steps(seed: u32, capacity: Size) -> List<Step> {
  var rng = random.new(seed)
  lasting_share = rng.choice([0.0, 0.03, 0.4]) else panic("there are three")
  var steps = List.filled_by(capacity - 4, _ => Step.request(0))
  for pick in 0..capacity - 4 {
    if rng.chance(lasting_share) { steps.push(:mark(u16(pick), true)) }
  }

  for _ in 0..24 {
    steps.push(match rng.below(8) {
      0 => :free(u16(rng.below(1000)))
      1 => :cancel(u16(rng.below(1000)))
      2 => :request(u16(rng.below(capacity)))
      else => :request(u16(9 + rng.below(7)))
    })
  }

  steps
}

test "a crowded heap's report follows the rules" (seed: u32, patience: u8) {
  set_time_limit(120s)
  run(48, Int(patience) % 3, crowding_steps(seed, 48))
}

// Drawn steps seldom reach `brief_claim`, so these are written out.
test "a waiter can claim and be served in one call" {
  // Five blocks fill the heap. Then #6 claims 0..4, and #7 claims 4..12.
  requests = [1, 8, 1, 4, 6, 4, 8].map(size => Step.request(u16(size - 1)))

  // Freeing 1..9 and 10..14 serves neither. Marking 0..1 moves the claim of #6 to 12..16, which
  // lets #7 have 1..9. That ends the claim of #7, which lets #6 have 10..14.
  model = run(20, 0, requests + [Step.free(1), :free(2), :mark(0, true)])
  expect model.brief_claimants == [6]
}
