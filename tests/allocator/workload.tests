// Workers keep a heap busy while a few blocks come to stay, and then a large job needs room.
import random
import /allocator { Allocator, Block }

const kib = 1024
const capacity = 1024 * kib
const worker_count = 56
const run_count = 60

type Purpose = work | stay | job

type Workload {
  heap: Allocator,
  rng: random.Rng,
  tick: Int = 0,
  purposes: Map<Int, Purpose> = Map(),
  // The workers' blocks, by the tick at which they're freed.
  due: Map<Int, List<Block>> = Map(),
  is_job_served: Bool = false,
}

fn Workload.ask(edit self, purpose: Purpose, size: Size, lasting: Bool = false) {
  match @heap.request(size, lasting) {
    :served(block) => @receive(purpose, block)
    :waiting(number) => @purposes[number] = purpose
  }
}

fn Workload.ask_for_work(edit self) { @ask(:work, 4 * kib + @rng.below(20 * kib + 1)) }

fn Workload.receive(edit self, purpose: Purpose, block: Block) {
  match purpose {
    :work => @due.get_or_insert(@tick + 1 + @rng.below(19), []).push(block)
    :stay => {}
    :job => @is_job_served = true
  }
}

// Says whether the job is served by tick 1,000. `lasting` is how the blocks that stay are asked
// for.
fn serves_job(seed: Int, job_size: Size, lasting: Bool) -> Bool {
  var load = Workload { heap: Allocator.new(capacity, patience: 32), rng: random.new(seed) }
  arrivals = List.filled_by(4, _ => 20 + load.rng.below(71))
  for _ in 0..worker_count { load.ask_for_work() }
  while load.tick < 1000 and not load.is_job_served {
    load.tick += 1
    for _ in 0..arrivals.count(tick => tick == load.tick) { load.ask(:stay, 4 * kib, lasting) }
    if load.tick == 100 { load.ask(:job, job_size) }
    for block in load.due.swap_remove(load.tick) else [] {
      for each in load.heap.free(block) { load.receive(load.purposes[each.number], each) }
      load.ask_for_work()
    }
  }

  load.is_job_served
}

test "a large job is served in every run, if the blocks that stay are lasting" {
  job_size = each(capacity / 4, capacity / 2)
  for seed in 0..run_count { expect serves_job(seed, job_size, lasting: true) }
}

test "a large job starves in some runs, if the blocks that stay are ordinary" {
  expect List
    .filled_by(run_count, seed => serves_job(seed, capacity / 4, lasting: false))
    .has(false)
}
