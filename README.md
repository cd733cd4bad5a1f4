# fairheap

A blocking heap where threads wait for space, and an aging large request claims a stretch that drains while smaller requests continue elsewhere.
