// Saves a film as a folder of numbered frames. A resumed save uses the same names and helpers.
import io
import ./card { Width }
import ./film { Film, Shot }
import ./frames { each_frame }

// Saves the frames in a folder, in place of any film that's there.
pub fn save_frames(film: Film, shots: [Shot], width: Width, folder: io.Folder) {
  _lock = take_turn(folder)
  remove_frames(folder, folder.list(), (_, entry) => folder.remove(entry.name, durable: false))
  each_frame(film, shots, width, Set(), (number, ppm) => {
    folder.save(frame_name(number), ppm, durable: false)
  })

  check_all_present(folder, shots.size)
}

// Runs that share the folder take turns. A disk that has no locks is still good for one run.
pub fn take_turn(folder: io.Folder) -> io.Lock? {
  folder.lock() catch io.Error { reason: :unsupported, .. } { none }
}

// Someone who tries to remove the folder during a save may only manage to empty it.
pub fn check_all_present(folder: io.Folder, count: Size) {
  present = Set.of(folder.list().filter_map(entry => frame_number(entry.name)))
  for number in 0..count {
    if not present.has(number) { fail folder.error(frame_name(number), :missing) }
  }
}

// An old film has to be gone before a new one begins, or a save that's cut short would play on into
// the old ending. That ending goes first, so that what's left never looks finished.
pub fn remove_frames(
  folder: io.Folder,
  entries: [io.Entry],
  remove: fn(Int, io.Entry) fails io.Error,
) {
  for entry in reverse entries {
    number = frame_number(entry.name) else continue
    if entry.stat.kind is not :folder { remove(number, entry) }
  }

  folder.sync()
}

pub fn frame_name(number: Int) -> Text { "frame-{number.zero_pad(4)}.ppm" }

// Returns none if the name isn't a frame's.
pub fn frame_number(name: Str) -> Int? {
  number = try name.trim_prefix("frame-").trim_suffix(".ppm").to_int()
  if 0 <= number <= 9999 and name == frame_name(number) { number } else { none }
}
