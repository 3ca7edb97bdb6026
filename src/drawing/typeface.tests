// Measures text as a browser sets it, for the tests to share.

// The widths of the printable ASCII characters in Liberation Serif, in thousandths of the font's
// size. Each is the widest of the regular, the bold and the italic, as Chromium measured them.
const widths: List<Int> = [
  250, 333, 555, 500, 500, 1000, 833, 278, 333, 333, 500, 675, 250, 333, 250, 278, 500, 500, 500,
  500, 500, 500, 500, 500, 500, 500, 333, 333, 675, 675, 675, 500, 930, 722, 667, 722, 722, 667,
  611, 778, 778, 389, 500, 778, 667, 944, 722, 778, 611, 778, 722, 556, 667, 722, 722, 1000, 722,
  722, 667, 389, 278, 389, 581, 500, 333, 500, 556, 444, 556, 444, 333, 500, 556, 278, 333, 556,
  278, 833, 556, 500, 556, 556, 444, 389, 333, 556, 500, 722, 500, 500, 444, 480, 275, 480, 541,
]

pub fn width(text: Str, size: F64) -> F64 {
  size * F64(text.bytes.sum(byte => widths[Int(byte) - 32])) / 1000.0
}
