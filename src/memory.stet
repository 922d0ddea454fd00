// The runtime keeps the memory that a stage has freed, where Python's processes can't use it.

// This is large enough for the runtime to ask the system for it. None of it is touched.
const large_block = 64 << 20

// Returns that memory to the system. Stet has no call for this, but does it before it asks for a
// large block. If a later version doesn't, the program will only use about a tenth more memory.
pub fn release_freed() {
  var block = List<u8>()
  block.reserve(large_block)
}
