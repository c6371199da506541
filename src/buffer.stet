// Text that's being written. Unlike a List, it can lend out the room after its end without first
// clearing it.

pub type Buffer { memory: List<u8> = [], size: Size = 0 } where size <= memory.size

// It can grow past its capacity, but then has to move.
pub fn Buffer.new(capacity: Size = 0) -> Buffer {
  var buffer = Buffer {}
  buffer.memory.reserve(capacity)
  buffer
}

pub fn Buffer.bytes(self) -> [u8] { @memory[..@size] }

pub fn Buffer.clear(edit self) { @size = 0 }

// `write` gets `room` bytes that may hold anything, and returns how many of them to keep.
pub inline fn Buffer.add_with(edit self, room: Size, write: fn(edit [u8]) -> Size) {
  if @memory.size - @size < room { @memory.grow_to(@size + room, 0) }
  @size += write(edit @memory[@size..@size + room])
}

pub fn Buffer.add(edit self, text: [u8]) {
  claim @bytes() == (old self).bytes() + text

  @add_with(text.size, (edit room) => {
    room.copy_from(text)
    text.size
  })
}
