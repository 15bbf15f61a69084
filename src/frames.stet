// Writes a film's frames, to a folder or to standard output.
import io
import parallel
import ./card { Width, draw_frame }
import ./film { Film, Shot }

const frames_per_batch = 8

pub type Interval = Int where it >= 1

// One shot in every `interval`, counting back from the last, so that the ending is never lost.
pub fn thin_out(shots: [Shot], interval: Interval) -> List<Shot> {
  claim identical(result.last(), shots.last())

  var kept = List<Shot>()
  for at, shot in shots {
    if (shots.size - 1 - at) % interval == 0 { kept.push(shot) }
  }

  kept
}

// Prints the frames one after another, which is a stream that video tools can read.
pub fn print_frames(film: Film, shots: [Shot], width: Width) {
  each_frame(film, shots, width, (_, ppm) => io.write_stdout(ppm))
}

// Saves the frames in a folder that exists, in place of any film that's there.
pub fn save_frames(film: Film, shots: [Shot], width: Width, folder: Path) {
  // Runs that share the folder take turns. A disk that has no locks is still good for one run.
  _lock: io.Lock? = io.lock("{folder}/") catch io.Error { reason: :unsupported, .. } { none }

  remove_frames(folder)
  each_frame(film, shots, width, (number, ppm) => {
    io.save("{folder}/{frame_name(number)}", ppm, durable: false)
  })
}

// An old film has to be gone before a new one begins, or a save that's cut short would play on into
// the old ending. That ending goes first, so that what's left never looks finished.
fn remove_frames(folder: Path) {
  for entry in reverse io.list(folder) {
    if entry.stat.kind is not :folder and is_frame_name(entry.name) {
      io.remove("{folder}/{entry.name}", durable: false)
    }
  }

  io.sync(folder)
}

fn frame_name(number: Int) -> Text { "frame-{number.zero_pad(4)}.ppm" }

fn is_frame_name(name: Str) -> Bool {
  digits = name.trim_prefix("frame-").trim_suffix(".ppm")
  digits.to_int() is some(number) and 0 <= number <= 9999 and name == frame_name(number)
}

// Draws several frames at once, and hands them over in order.
fn each_frame(film: Film, shots: [Shot], width: Width, handle: fn(Int, [u8]) fails io.Error) {
  var number = 0
  for batch in shots.chunks(frames_per_batch) {
    for ppm in parallel.map(batch, shot => draw_frame(film, shot, width).ppm()) {
      handle(number, ppm)
      number += 1
    }
  }
}
