// Writes a square GIF that loops forever, following the GIF89a specification.
import cursor/low_bits

pub type Rgb = (u8, u8, u8)

// A GIF has up to 256 colors. The first is clear, some are exact, and the rest are a coarse cube
// that serves for the soft edges of lines.
const clear: u8 = 0
const cube_levels: [u8; 6] = [0, 51, 102, 153, 204, 255]
const most_exact_colors = 39

const restart_code = 256
const end_code = 257
const code_limit = 4096

pub type Gif { side: u16, palette: List<Rgb>, nearest: Map<Int, u8> = Map(), bytes: List<u8> }

pub fn Gif.new(side: u16, exact_colors: [Rgb]) -> Gif {
  require exact_colors.size <= most_exact_colors

  var palette: List<Rgb> = [(0, 0, 0)]
  palette.extend(exact_colors)
  for red in cube_levels {
    for green in cube_levels {
      for blue in cube_levels { palette.push((red, green, blue)) }
    }
  }

  Gif { side, bytes: header(side, palette), palette }
}

fn header(side: u16, palette: [Rgb]) -> List<u8> {
  var bytes = List<u8>()
  bytes.extend("GIF89a")
  bytes.put_le16(side)
  bytes.put_le16(side)
  bytes.extend([0xf7, clear, 0])  // A table of 256 colors follows.
  for (red, green, blue) in palette { bytes.extend([red, green, blue]) }
  bytes.grow_by(3 * (256 - palette.size), 0)

  // This extension says to repeat without end.
  bytes.extend([0x21, 0xff, 11])
  bytes.extend("NETSCAPE2.0")
  bytes.extend([3, 1, 0, 0, 0])
  bytes
}

// `pixels` has a red, a green, a blue and an opacity for each pixel, row by row. A GIF has no faint
// pixels, so one that's below `least_opacity` is clear, and any other is solid.
pub fn Gif.add_frame(edit self, pixels: [u8], time: Duration, least_opacity: u8 = 128) {
  require pixels.size == 4 * Int(@side) * @side

  // The frame is wiped before the next is drawn, or old lines would show through the clear parts.
  @bytes.extend([0x21, 0xf9, 4, 0b1001])
  @bytes.put_le16(u16(time.ms() / 10))
  @bytes.extend([clear, 0])

  @bytes.extend([0x2c, 0, 0, 0, 0])
  @bytes.put_le16(@side)
  @bytes.put_le16(@side)
  @bytes.extend([0, 8])

  var indexes = List<u8>()
  for at in 0..pixels.size by 4 {
    indexes.push(
      if pixels[at + 3] < least_opacity {
        clear
      } else {
        @index_of((pixels[at], pixels[at + 1], pixels[at + 2]))
      }
    )
  }

  compressed = compress(indexes)
  for block in compressed.chunks(255) {
    @bytes.push(u8(block.size))
    @bytes.extend(block)
  }

  @bytes.push(0)
}

pub fn Gif.finish(take self) -> List<u8> { @bytes + [0x3b] }

fn Gif.index_of(edit self, color: Rgb) -> u8 {
  key = (Int(color.0) * 256 + color.1) * 256 + color.2
  if @nearest.get(key) is some(index) { return index }
  var best = 1
  for i in 2..@palette.size {
    if difference(@palette[i], color) < difference(@palette[best], color) { best = i }
  }

  @nearest[key] = u8(best)
  u8(best)
}

fn difference(a: Rgb, b: Rgb) -> Int {
  (red, green, blue) = (Int(a.0) - b.0, Int(a.1) - b.1, Int(a.2) - b.2)
  red * red + green * green + blue * blue
}

// This is LZW. Each code stands for a run of pixels that has been seen before, and each one that's
// written teaches the table that run with one more pixel.
fn compress(indexes: [u8]) -> List<u8> {
  var bits = low_bits.Writer(), longer_runs = Map<Int, Int>()
  bits.put(restart_code, code_width(0))
  var run = Int(indexes[0])
  for index in indexes[1..] {
    if longer_runs.get(run * 256 + index) is some(code) {
      run = code
      continue
    }

    bits.put(run, code_width(longer_runs.size))
    next_code = end_code + 1 + longer_runs.size
    if next_code < code_limit {
      longer_runs[run * 256 + index] = next_code
    } else {
      bits.put(restart_code, code_width(longer_runs.size))
      longer_runs.clear()
    }

    run = index
  }

  bits.put(run, code_width(longer_runs.size))

  // A reader learns one more run from that last code.
  bits.put(end_code, code_width(longer_runs.size + 1))
  bits.finish()
}

fn code_width(runs_learned: Int) -> Int { min(end_code + runs_learned, code_limit - 1).bit_width() }
