// Moves the limit, so that a test can bring any run close to it.
pub fn leave_spare(edit memory: Memory, bytes: Size) { memory.max_bytes = memory.bytes() + bytes }
