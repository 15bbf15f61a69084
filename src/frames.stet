// Writes a film's frames, to a folder or to standard output.
import cores
import io
import parallel
import ./card { Width, draw_frame, frame_header, frame_size, is_frame_of }
import ./film { Film, Shot }

const frames_per_batch = 8
const sector_size = 512

// Prints the frames one after another, which is a stream that video tools can read.
pub fn print_frames(film: Film, shots: [Shot], width: Width) {
  each_frame(film, shots, width, Set(), (_, ppm) => io.write_stdout(ppm))
}

// Saves the frames in a folder, in place of any film that's there.
pub fn save_frames(film: Film, shots: [Shot], width: Width, folder: io.Folder) {
  _lock = take_turn(folder)
  remove_frames(folder, folder.list(), (_, entry) => folder.remove(entry.name, durable: false))
  each_frame(film, shots, width, Set(), (number, ppm) => {
    folder.save(frame_name(number), ppm, durable: false)
  })

  check_all_present(folder, shots.size)
}

// Announces how many frames it's keeping, and then saves the rest. If the folder has a file that
// can't be the film's frame of that name, it fails with OtherFilm and changes nothing.
pub fn resume_frames(
  film: Film,
  shots: [Shot],
  width: Width,
  folder: io.Folder,
  announce: fn(Size),
) {
  // Nothing is saved or removed until every frame has been examined, and then it spares those.
  claim before save_all_but(_, _, _, _, listed, spared) {
    frames_to_keep(entries: listed) returned spared
  }

  claim never uses files except [take_turn, io.Folder.list, frames_to_keep, save_all_but, announce]

  _lock = take_turn(folder)
  entries = folder.list()
  kept = frames_to_keep(film, shots, width, folder, entries)
  announce(kept.size)
  save_all_but(film, shots, width, folder, entries, kept)
  check_all_present(folder, shots.size)
}

pub type OtherFilm { name: Text }

OtherFilm is Shown {
  fn text(self) -> LogLine {
    "{@name} isn't this film's, so nothing was changed. Use the options that it was saved with, or leave out --resume to start afresh"
  }
}

// Runs that share the folder take turns. A disk that has no locks is still good for one run.
fn take_turn(folder: io.Folder) -> io.Lock? {
  folder.lock() catch io.Error { reason: :unsupported, .. } { none }
}

// Nothing but the frames themselves says which film a folder holds, so each of them is examined.
fn frames_to_keep(
  film: Film,
  shots: [Shot],
  width: Width,
  folder: io.Folder,
  entries: [io.Entry],
) -> Set<Int> {
  claim never uses files except [files.read]

  found = cores.map(entries, entry => {
    number = try frame_number(entry.name)
    if entry.stat.kind is not :file { return none }
    if entry.stat.size > frame_size(width) { fail OtherFilm { name: entry.name } }

    ppm = folder.read(entry.name)
    if is_damaged(ppm, width) { return none }
    if shots.get(number) is some(shot) and is_frame_of(ppm, film, shot, width) { return number }
    fail OtherFilm { name: entry.name }
  })

  Set.of(found.filter_map(number => number))
}

// A power cut can cut a frame off, or leave sectors of it as zeros. The card has no black ink. But
// other pictures do, so this goes by the header first.
fn is_damaged(ppm: [u8], width: Width) -> Bool {
  header = frame_header(width)
  start = ppm.first_items(header.size)
  if is_zeros(start) { return true }

  header.bytes.starts_with(start)
    and (ppm.size < frame_size(width) or ppm.chunks(sector_size).any(is_zeros))
}

fn is_zeros(bytes: [u8]) -> Bool { bytes.all(byte => byte == 0) }

// It fails rather than touch a file that has come or changed since the entries were listed.
fn save_all_but(
  film: Film,
  shots: [Shot],
  width: Width,
  folder: io.Folder,
  entries: [io.Entry],
  kept: Set<Int>,
) {
  // A frame that's kept is neither written again nor removed.
  claim before add_frame(_, number, _) { not kept.has(number) }
  claim before remove_if_unchanged(_, number, _) { not kept.has(number) }
  claim never uses files except [add_frame, remove_if_unchanged, io.Folder.sync]

  remove_frames(folder, entries, (number, entry) => {
    if not kept.has(number) { remove_if_unchanged(folder, number, entry.stat) }
  })

  each_frame(film, shots, width, kept, (number, ppm) => add_frame(folder, number, ppm))
}

fn add_frame(folder: io.Folder, number: Int, ppm: [u8]) {
  name = frame_name(number)
  if folder.stat(name)?.kind == :folder { fail folder.error(name, :is_folder) }
  folder.save_new(name, ppm, durable: false)
}

fn remove_if_unchanged(folder: io.Folder, number: Int, examined: io.Stat) {
  name = frame_name(number)
  current = folder.stat(name) else return
  if current != examined { fail folder.error(name, :changed) }
  folder.remove(name, durable: false)
}

// Someone who tries to remove the folder during a save may only manage to empty it.
fn check_all_present(folder: io.Folder, count: Size) {
  present = Set.of(folder.list().filter_map(entry => frame_number(entry.name)))
  for number in 0..count {
    if not present.has(number) { fail folder.error(frame_name(number), :missing) }
  }
}

// An old film has to be gone before a new one begins, or a save that's cut short would play on into
// the old ending. That ending goes first, so that what's left never looks finished.
fn remove_frames(folder: io.Folder, entries: [io.Entry], remove: fn(Int, io.Entry) fails io.Error) {
  for entry in reverse entries {
    number = frame_number(entry.name) else continue
    if entry.stat.kind is not :folder { remove(number, entry) }
  }

  folder.sync()
}

fn frame_name(number: Int) -> Text { "frame-{number.zero_pad(4)}.ppm" }

// Returns none if the name isn't a frame's.
fn frame_number(name: Str) -> Int? {
  number = try name.trim_prefix("frame-").trim_suffix(".ppm").to_int()
  if 0 <= number <= 9999 and name == frame_name(number) { number } else { none }
}

// Draws several frames at once, and hands them over in order.
fn each_frame(
  film: Film,
  shots: [Shot],
  width: Width,
  skipped: Set<Int>,
  handle: fn(Int, [u8]) fails io.Error,
) {
  numbers = List.filled_by(shots.size, number => number).filter(number => not skipped.has(number))
  for batch in numbers.chunks(frames_per_batch) {
    for at, ppm in parallel.map(batch, number => draw_frame(film, shots[number], width).ppm()) {
      handle(batch[at], ppm)
    }
  }
}
