// Draws a film's frames as PPMs, in order, for printing or saving.
import io
import parallel
import ./card { Width, draw_frame }
import ./film { Film, Shot }

const frames_per_batch = 8

// Prints the frames one after another, which is a stream that video tools can read.
pub fn print_frames(film: Film, shots: [Shot], width: Width) {
  each_frame(film, shots, width, Set(), (_, ppm) => io.write_stdout(ppm))
}

// Draws several frames at once, and hands them over in order.
pub fn each_frame(
  film: Film,
  shots: [Shot],
  width: Width,
  skipped: Set<Int>,
  handle: fn(Int, [u8]) fails io.Error,
) {
  numbers = List.filled_by(shots.size, number => number).filter(number => not skipped.has(number))
  for batch in numbers.chunks(frames_per_batch) {
    for at, ppm in parallel.map(batch, number => draw_frame(film, shots[number], width).ppm()) {
      handle(batch[at], ppm)
    }
  }
}
