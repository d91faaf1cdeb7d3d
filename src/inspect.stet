// The two questions about another process that std can't ask. inspect.c answers them.

pub port Inspect {
  // Returns `size` bytes of a thread's memory, or none if it can't read them all.
  memory(thread: Int, address: u64, size: u32) readonly -> List<u8>?

  // Returns the number of the character device that a descriptor is open on, if it's on one.
  device(thread: Int, descriptor: Int) readonly -> Int?
}
