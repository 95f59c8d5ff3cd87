// Reads back the page's GIFs. It's written from the format's description of a reader, and shares no
// code with the writer.
import cursor/low_bits

// Each pixel is a color as CSS writes it, or "clear".
pub data Frame { hundredths: Int, is_wiped_after: Bool, pixels: List<Text> }
pub data Movie { side: Int, loops_forever: Bool, frames: List<Frame> }

pub fn read_gif(bytes: [u8]) -> Movie {
  expect bytes.starts_with("GIF89a") and bytes.le16(6) == bytes.le16(8) and bytes[10] == 0xf7
  palette =
    bytes[13..781].chunks(3).list().map(rgb => "#{rgb[0].hex(2)}{rgb[1].hex(2)}{rgb[2].hex(2)}")
  var movie = Movie { side: Int(bytes[6]) + 256 * Int(bytes[7]), loops_forever: false, frames: [] }
  var at = 781, control = List<u8>()
  while bytes[at] != 0x3b {
    (introducer, label) = (bytes[at], bytes[at + 1])
    at += if introducer == 0x2c { 11 } else { 2 }
    body = read_blocks(bytes, edit at)
    if introducer == 0x2c {
      movie.frames.push(Frame {
        hundredths: control[1],
        is_wiped_after: (control[0] >> 2) == 2,
        pixels: expand(body)
          .map(i => if (control[0] & 1) == 1 and i == control[3] { "clear" } else { palette[i] }),
      })
    } else if label == 0xf9 {
      control = body
    } else {
      movie.loops_forever = body == concat(["NETSCAPE2.0", "\u{1}\0\0"])
    }
  }

  expect at == bytes.size - 1
  movie
}

fn read_blocks(bytes: [u8], edit at: Int) -> List<u8> {
  var body = List<u8>()
  loop {
    size = Int(bytes[at])
    body.extend(bytes[at + 1..at + 1 + size])
    at += 1 + size
    if size == 0 { return body }
  }
}

fn expand(compressed: [u8]) -> List<u8> {
  var bits = low_bits.reader(compressed), width = 9
  var runs = List<List<u8>>(), previous = List<u8>(), pixels = List<u8>()
  loop {
    code = bits.unsigned(width) catch _ { panic("the frame ends too soon") }
    if code == 257 { return pixels }
    if code == 256 {
      runs = List.filled_by(258, i => [u8.wrap(i)])
      (previous, width) = ([], 9)
      continue
    }

    run = if code == runs.size { previous + [previous[0]] } else { copy runs[code] }
    if not previous.is_empty() and runs.size < 4096 { runs.push(previous + [run[0]]) }
    if runs.size == (1 << width) and width < 12 { width += 1 }
    pixels.extend(run)
    previous = run
  }
}
