// What a client has sent and has yet to have run, and how that's split into lines.

pub const max_line_size = 4096

// The server stops reading for a client that has this much waiting.
const buffer_size = 64 << 10

pub type Input { pub readonly bytes: List<u8> = [], pub readonly ended_at: MonotonicTime? = none }

// What an input starts with.
pub type Next =
  | line([u8])  // without its LF or CR LF
  | too_long
  | incomplete  // The client may send more.
  | cut_off     // The input ended partway through a line.
  | ended

pub fn Input.new() -> Input { Input {} }

pub fn Input.add(edit self, bytes: [u8]) { @bytes.extend(bytes) }

pub fn Input.end(edit self) { @ended_at = Clock.monotonic() }

pub fn Input.has_room(self) -> Bool { @bytes.size < buffer_size }

pub fn Input.has_line(self) -> Bool { @bytes.has('\n') }

// A line stays in the input until `remove_line`, since it may have to wait for a later turn.
pub fn Input.peek(self) -> Next {
  line_end = @bytes.find_or_end('\n')
  line = @bytes[..line_end].strip_suffix("\r") else @bytes[..line_end]
  if line.size > max_line_size { return :too_long }
  if line_end < @bytes.size { return :line(line) }
  if @ended_at is none { return :incomplete }
  if @bytes.is_empty() { :ended } else { :cut_off }
}

pub fn Input.remove_line(edit self) {
  line_end = @bytes.find('\n') else panic("a line is only removed once it has been peeked at")
  @bytes.remove_range(0, line_end + 1)
}
