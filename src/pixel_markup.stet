// Writes a picture's strokes as SVG rectangles. There may be millions, so each is put together
// from ready-made pieces of bytes.
import ./picture { Band, Picture }

const flush_size = 32 * 1024
const max_stroke_size = 128  // it's two rectangles if it's hatched

// A number's digits, padded to four bytes.
data Number { digits: [u8; 4], size: u8 }

// No side of a wall's picture is longer than this.
const numbers: List<Number> = List.filled_by(1000, n => number(n))

fn number(n: Int) -> Number {
  text = "{n}"
  var digits = [u8(0); 4]
  digits[..text.size].copy_from(text.bytes)
  Number { digits, size: u8(text.size) }
}

// Passes the markup to `add` a piece at a time. `buffer` is only scratch space.
pub fn write<E>(picture: Picture, edit buffer: List<u8>, add: fn([u8]) fails E) {
  require picture.frame.width < numbers.size, picture.frame.height < numbers.size

  buffer.grow_to(flush_size + max_stroke_size, 0)
  var end: Size = 0
  picture.each_stroke(stroke => {
    edit out = buffer[end..end + max_stroke_size]
    var at = put_start(edit out, 0, stroke.x, stroke.y, stroke.size)
    at = put(edit out, at, stroke.pixel.band.color.bytes[..7])
    at = put(edit out, at, "'/>")
    if stroke.pixel.is_over_limit {
      at = put_start(edit out, at, stroke.x, stroke.y, stroke.size)
      at = put(edit out, at, "url(#over)'/>")
    }

    end += at
    if end >= flush_size {
      add(buffer[..end])
      end = 0
    }
  })

  add(buffer[..end])
}

// Each of these returns where what it wrote ends. This one stops at the rectangle's fill.
inline fn put_start(edit out: [u8], start: Size, x: Int, y: Int, width: Int) -> Size {
  var at = put_number(edit out, put(edit out, start, "<rect x='"), x)
  at = put_number(edit out, put(edit out, at, "' y='"), y)
  at = put_number(edit out, put(edit out, at, "' width='"), width)
  put(edit out, at, "' height='1' fill='")
}

inline fn put_number(edit out: [u8], at: Size, n: Int) -> Size {
  out[at..at + 4].copy_from(numbers[n].digits)
  at + numbers[n].size
}

inline fn put(edit out: [u8], at: Size, piece: [u8]) -> Size {
  out[at..at + piece.size].copy_from(piece)
  at + piece.size
}
