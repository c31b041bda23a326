// The limit on how many terms a job stores at once.

// There are more terms than there's room to store.
pub data NoRoom {}

// Returns the room for a coil of this many loops. A spot takes 40 bytes.
pub fn room_for(loops: Size) -> Size { 100 * max(loops, 10_000) }
