// A blocking heap where threads wait for space, and small requests can't starve a large one.

pub module
