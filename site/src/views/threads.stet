// Each shaping instruction has a color of its own, wherever it appears on the page.
must not panic

const colors = 6

// The number in the instruction's class, from thread-1 to thread-6.
pub fn thread(shaping_id: Int) -> Int { (shaping_id % colors - 1).floor_mod(colors) + 1 }
