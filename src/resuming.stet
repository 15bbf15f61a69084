// Finishes a save of frames that was stopped, and spares every file that could be someone else's.
import cores
import io
import ./card { Width, frame_header, frame_size, is_frame_of }
import ./film { Film, Shot }
import ./frame_folder { check_all_present, frame_name, frame_number, remove_frames, take_turn }
import ./frames { each_frame }

const sector_size = 512

// Announces how many frames it's keeping, and then saves the rest. If the folder has a file that
// can't be the film's frame of that name, it fails with OtherFilm and changes nothing.
pub fn resume_frames(
  film: Film,
  shots: [Shot],
  width: Width,
  folder: io.Folder,
  announce: fn(Size),
) {
  // Nothing is saved or removed until every frame has been examined, and then it spares those.
  claim before save_all_but(_, _, _, _, listed, spared) {
    frames_to_keep(entries: listed) returned spared
  }

  claim never uses files except [take_turn, io.Folder.list, frames_to_keep, save_all_but, announce]

  _lock = take_turn(folder)
  entries = folder.list()
  kept = frames_to_keep(film, shots, width, folder, entries)
  announce(kept.size)
  save_all_but(film, shots, width, folder, entries, kept)
  check_all_present(folder, shots.size)
}

pub type OtherFilm { name: Text }

OtherFilm is Shown {
  fn text(self) -> LogLine {
    "{@name} isn't this film's, so nothing was changed. Use the options that it was saved with, or leave out --resume to start afresh"
  }
}

// Nothing but the frames themselves says which film a folder holds, so each of them is examined.
fn frames_to_keep(
  film: Film,
  shots: [Shot],
  width: Width,
  folder: io.Folder,
  entries: [io.Entry],
) -> Set<Int> {
  claim never uses files except [files.read]

  found = cores.map(entries, entry => {
    number = try frame_number(entry.name)
    if entry.stat.kind is not :file { return none }
    if entry.stat.size > frame_size(width) { fail OtherFilm { name: entry.name } }

    ppm = folder.read(entry.name)
    if is_damaged(ppm, width) { return none }
    if shots.get(number) is some(shot) and is_frame_of(ppm, film, shot, width) { return number }
    fail OtherFilm { name: entry.name }
  })

  Set.of(found.filter_map(number => number))
}

// A power cut can cut a frame off, or leave sectors of it as zeros. The card has no black ink. But
// other pictures do, so this goes by the header first.
fn is_damaged(ppm: [u8], width: Width) -> Bool {
  header = frame_header(width)
  start = ppm.first_items(header.size)
  if is_zeros(start) { return true }

  header.bytes.starts_with(start)
    and (ppm.size < frame_size(width) or ppm.chunks(sector_size).any(is_zeros))
}

fn is_zeros(bytes: [u8]) -> Bool { bytes.all(byte => byte == 0) }

// It fails rather than touch a file that has come or changed since the entries were listed.
fn save_all_but(
  film: Film,
  shots: [Shot],
  width: Width,
  folder: io.Folder,
  entries: [io.Entry],
  kept: Set<Int>,
) {
  // A frame that's kept is neither written again nor removed.
  claim before add_frame(_, number, _) { not kept.has(number) }
  claim before remove_if_unchanged(_, number, _) { not kept.has(number) }
  claim never uses files except [add_frame, remove_if_unchanged, io.Folder.sync]

  remove_frames(folder, entries, (number, entry) => {
    if not kept.has(number) { remove_if_unchanged(folder, number, entry.stat) }
  })

  each_frame(film, shots, width, kept, (number, ppm) => add_frame(folder, number, ppm))
}

fn add_frame(folder: io.Folder, number: Int, ppm: [u8]) {
  name = frame_name(number)
  if folder.stat(name)?.kind == :folder { fail folder.error(name, :is_folder) }
  folder.save_new(name, ppm, durable: false)
}

fn remove_if_unchanged(folder: io.Folder, number: Int, examined: io.Stat) {
  name = frame_name(number)
  current = folder.stat(name) else return
  if current != examined { fail folder.error(name, :changed) }
  folder.remove(name, durable: false)
}
