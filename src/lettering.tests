import ./canvas { rgb }

const alphabet = "ABCDEFGHIJKLMNOPQRSTUVWXYZ0123456789.,-"

fn picture_of(text: Str, at: Point, align: Align) -> List<u8> {
  var canvas = Canvas(60, 24)
  write(edit canvas, text, at, 16.0, rgb(0), align)
  canvas.ppm()
}

test "every letter leaves a mark of its own" {
  var pictures = Set.of([picture_of(" ", xy(4.0, 12.0), :left)])
  for at in 0..alphabet.size {
    pictures.add(picture_of(alphabet[at..at + 1], xy(4.0, 12.0), :left))
  }

  expect pictures.size == alphabet.size + 1
}

test "a line is placed by its left end, its middle or its right end" {
  expect text_width("HI", 16.0) == 15.0
  expected = picture_of("HI", xy(10.0, 12.0), :left)
  expect picture_of("HI", xy(17.5, 12.0), :center) == expected
  expect picture_of("HI", xy(25.0, 12.0), :right) == expected
}
