// The card's capitals, drawn with a round pen.
import ./canvas { Canvas, Color }
import ./geometry { Point, xy }

const grid_height = 8.0
const gap = 2.5  // Between letters, in grid units.

// Each pair of digits is a point, across and then down. A `~` marks one that the pen curves toward
// on its way to the next, and a `|` lifts the pen.
table strokes(letter: u8) -> Str {
  'A'  => "08 30 68|16 56"
  'B'  => "04 34 ~54 52 ~50 30 00 08 38 ~58 56 ~54 34"
  'C'  => "61 ~50 30 ~00 04 ~08 38 ~58 67"
  'D'  => "00 08 28 ~68 64 ~60 20 00"
  'E'  => "50 00 08 58|04 44"
  'F'  => "50 00 08|04 44"
  'G'  => "61 ~50 30 ~00 04 ~08 38 ~68 65 64 44"
  'H'  => "00 08|50 58|04 54"
  'I'  => "00 08"
  'J'  => "40 46 ~48 28 ~08 06"
  'K'  => "00 08|50 05|23 58"
  'L'  => "00 08 48"
  'M'  => "08 00 36 60 68"
  'N'  => "08 00 58 50"
  'O'  => "30 ~00 04 ~08 38 ~68 64 ~60 30"
  'P'  => "08 00 20 ~50 52 ~55 25 05"
  'Q'  => "30 ~00 04 ~08 38 ~68 64 ~60 30|46 68"
  'R'  => "08 00 30 ~50 52 ~54 34 04|34 58"
  'S'  => "51 ~40 20 ~00 02 ~04 34 ~54 56 ~58 38 ~18 07"
  'T'  => "00 60|30 38"
  'U'  => "00 05 ~08 38 ~68 65 60"
  'V'  => "00 38 60"
  'W'  => "00 28 41 68 80"
  'X'  => "00 68|60 08"
  'Y'  => "00 34 60|34 38"
  'Z'  => "00 50 08 58"
  '0'  => "20 ~00 04 ~08 28 ~48 44 ~40 20"
  '1'  => "02 20 28|08 48"
  '2'  => "02 ~00 20 ~40 42 ~43 34 08 48"
  '3'  => "01 ~10 20 ~40 42 ~44 24 ~44 46 ~48 28 ~18 07"
  '4'  => "38 30 06 46"
  '5'  => "40 00 03 23 ~43 45 ~48 28 ~18 07"
  '6'  => "30 ~00 05 ~08 28 ~48 45 ~43 23 ~13 04"
  '7'  => "00 40 18"
  '8'  => "24 ~04 02 ~00 20 ~40 42 ~44 24 ~04 06 ~08 28 ~48 46 ~44 24"
  '9'  => "18 ~48 43 ~40 20 ~00 03 ~05 25 ~35 44"
  '.'  => "08 08"
  ','  => "17 09"
  '-'  => "04 34"
  else => ""
}

data Glyph { paths: List<List<Point>>, width: F64 }

const glyphs: List<Glyph> = List.filled_by(256, letter => glyph(u8(letter)))

fn glyph(letter: u8) -> Glyph {
  paths = strokes(letter).split('|').map(stroke => trace_stroke(stroke))
  var width = if letter == ' ' { 2.0 } else { 0.0 }
  for path in paths {
    for point in path { width = max(width, point.x) }
  }

  Glyph { paths, width }
}

fn trace_stroke(stroke: Str) -> List<Point> {
  var points = List<Point>(), bend: Point? = none
  for word in stroke.words() {
    digits = word.trim_prefix("~")
    point = xy(F64(digits[0] - '0'), F64(digits[1] - '0'))
    if word.starts_with("~") {
      bend = point
      continue
    }

    if bend.take() is some(control) {
      start = points[points.size - 1]
      for step in 1..6 {
        share = F64(step) / 6.0
        points.push(start.toward(control, share).toward(control.toward(point, share), share))
      }
    }

    points.push(point)
  }

  points
}

pub table Align | share: F64 {
  left          | 0.0
  center        | 0.5
  right         | 1.0
}

pub fn text_width(text: Str, height: F64) -> F64 {
  (text.bytes.sum(letter => glyphs[letter].width + gap) - gap) * height / grid_height
}

// Writes one line, with `at` halfway up its letters.
pub fn write(
  edit canvas: Canvas,
  text: Str,
  at: Point,
  height: F64,
  color: Color,
  align: Align = :left,
) {
  require text.bytes.all(letter => letter == ' ' or not strokes(letter).is_empty())

  scale = height / grid_height
  var corner = at.minus(xy(text_width(text, height) * align.share, height / 2.0))
  for letter in text.bytes {
    canvas.placed(corner, scale, 0.0, (edit pen) => {
      for path in glyphs[letter].paths { pen.path(path, 1.35, color) }
    })

    corner.x += (glyphs[letter].width + gap) * scale
  }
}
