// A canceled task can still use the blocks that it has. test/busy.stet cancels tasks that never
// sleep, since `tasks.may_wait` lets no other task run in simulated time.
import tasks
import ../fairheap { Heap, Memory, Queue }

test "the calls that never wait still work in a canceled task" with Memory = Heap.new(100) {
  queue = Queue.new()
  tasks.cancel_when(
    () => {
      var lease = fairheap.allocate(10)
      expect tasks.sleep(2s) is :canceled
      lease.write(0, "job")
      lease.resize(20)
      lease.set_lasting(true)
      queue.send(lease)
      expect fairheap.allocate(10) fails :canceled
      report = fairheap.report()
      expect (report.used, report.lasting) == (20, 20) and report.waiters.is_empty()
    },
    () => { _ = tasks.sleep(1s) },
  )

  expect queue.receive()?.read(0, 3) == "job".bytes
}
