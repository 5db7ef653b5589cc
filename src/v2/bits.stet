// Streams of bit fields, lowest bit first.
import ../damage { Damage }

// This many bits can be moved at once, wherever in a byte they start.
pub const max_width = 56

pub type Width = Int where 0 <= it <= max_width

// A batch of fields is written or read after one check that it has this many bytes to work in.
pub const window_size = 160

pub type Writer { bytes: List<u8> = [], cursor: Cursor = Cursor {} }

// `pending` holds the `filled` bits that belong at `at`, and don't fill that byte yet.
type Cursor { at: Size = 0, pending: u64 = 0, filled: Int = 0 }

pub fn Writer.new() -> Writer { Writer {} }

// Calls `f` with a function that adds a field, which has to fit its width.
pub inline fn Writer.batch(edit self, f: fn(fn(u64, Int))) {
  if @bytes.size < @cursor.at + window_size { @bytes.grow_to(2 * @cursor.at + 1024, 0) }
  edit window = @bytes[@cursor.at..][..window_size]
  var at = 0, pending = @cursor.pending, filled = @cursor.filled & 7
  f((field, width) => {
    pending |= field <<% filled
    end = filled + (width & 63)
    window.store_le64(at, pending)
    at += end >> 3
    pending >>= end & max_width
    filled = end & 7
  })

  @cursor = Cursor { at: @cursor.at + at, pending, filled }
}

pub fn Writer.add(edit self, field: u64, width: Width) { @batch(add => add(field, width)) }

pub data Fields<count> { values: [u64; count], widths: [u64; count] }

pub inline fn Writer.add_all<count>(edit self, fields: Fields<count>) {
  @batch(add => {
    for k in 0..count { add(fields.values[k], Int(fields.widths[k] & 63)) }
  })
}

pub fn Writer.written(self) -> [u8] { @bytes[..@cursor.at + Int(@cursor.filled > 0)] }

// `padded` has zeros after the stream's `size` bytes. `position` counts bits.
pub type Reader { padded: List<u8>, size: Size, pub position: Size = 0 }

pub fn Reader.new(stream: [u8]) -> Reader {
  var padded = List<u8>()
  padded.reserve_exact(stream.size + window_size)
  padded.extend(stream)
  padded.grow_by(window_size, 0)
  Reader { padded, size: stream.size }
}

// Returns the bytes from the one that the position is in. Those past the stream's end are 0, and a
// reader that has used any fails here or in `finish`.
pub inline fn Reader.window(self) -> [u8] {
  claim if succeeds { result.size == window_size }

  if @position > 8 * @size { fail Damage.malformed }
  @padded[@position >> 3..][..window_size]
}

pub inline fn Reader.peek(self) -> u64 { peek_at(@window(), @position & 7) }

// Fails unless the position is in the stream's last byte.
pub fn Reader.finish(self) {
  if @position.ceil_div(8) != @size { fail Damage.malformed }
}

// Returns at least `max_width` bits, from a position on.
pub inline fn peek_at(bytes: [u8], position: Int) -> u64 {
  bytes.load_le64(position >> 3) >> (position & 7)
}
