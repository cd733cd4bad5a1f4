// Tells one heap from any other, since their numbers and offsets overlap.
import tasks { Notify }

// Each new Notify differs from all the others, which is all that this one is for. Nobody waits on
// it.
internal type HeapId { token: Notify }

pub HeapId is Equal

internal fn HeapId.new() -> HeapId uses tasks { HeapId { token: Notify.new() } }
