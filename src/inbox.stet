// Cuts what a client sends into lines, and keeps them until they're carried out.

pub const max_line_size = 300

pub type Line = whole(List<u8>) | too_long

pub type Inbox {
  pub lines: Deque<Line> = Deque(),
  pub is_closed: Bool = false,  // No more will come, though the client may still be reading.
  is_too_long: Bool = false,    // The line that's arriving is too long, and is being thrown away.
}

pub fn Inbox.new() -> Inbox { Inbox {} }

// Takes at most one line from the start of the input, and returns how many bytes it used. An
// unfinished line is left there, unless it's already too long.
pub fn Inbox.take_in(edit self, input: [u8]) -> Size {
  (text, rest) = input.cut('\n')
  bytes = text.strip_suffix("\r") else text
  if bytes.size > max_line_size { @is_too_long = true }
  if rest is none {
    return if @is_too_long { text.size } else { 0 }
  }

  @lines.push_back(if replace(edit @is_too_long, false) { :too_long } else { :whole(bytes) })
  text.size + 1
}
