import random
import ./gif_reader { Frame, Movie, read_gif }

test "exact colors are kept, others are rounded, and faint pixels are clear" {
  var gif = Gif(2, [(0x2b, 0x24, 0x40)])
  gif.add_frame([0x2b, 0x24, 0x40, 255, 250, 100, 0, 128, 9, 9, 9, 127, 0, 0, 0, 255], 60ms)
  pixels: List<Text> = ["#2b2440", "#ff6600", "clear", "#000000"]
  expect read_gif(gif.finish()) == Movie {
    side: 2,
    loops_forever: true,
    frames: [Frame { hundredths: 6, is_wiped_after: true, pixels }],
  }
}

// Noise fills the table of runs quickly, so the larger sizes use every width of code and start
// over.
test "a frame of noise reads back the same" {
  side = each(1, 16, 17, 28, 40, 64, 100)
  shades = each(1, 2, 6)
  var dice = random.new(side), pixels = List<u8>(), expected = List<Text>()
  for _ in 0..side * side {
    (red, green) = (u8(51 * dice.below(shades)), u8(51 * dice.below(shades)))
    pixels.extend([red, green, 0, 255])
    expected.push("#{red.hex(2)}{green.hex(2)}00")
  }

  var gif = Gif(u16(side), [])
  gif.add_frame(pixels, 100ms)
  expect read_gif(gif.finish()).frames[0].pixels == expected
}
