// Finishes a save of frames that was stopped, by writing only the frames that it lacks.
import cores
import io
import ./card { Width, frame_header, frame_size, is_frame_of }
import ./film { Film, Shot }
import ./frame_folder { check_all_present, frame_name, frame_number, remove_frames, take_turn }
import ./frames { each_frame }

const sector_size = 512

// A file that has a frame's name, and is neither the film's frame nor a damaged one. It may be
// another film's frame, somebody's own picture, or no picture at all.
pub type UnknownFile { name: Text }

UnknownFile is Shown {
  fn text(self) -> LogLine {
    "{@name} isn't this film's, so nothing was changed. Use the options that it was saved with, or leave out --resume to start afresh"
  }
}

// Announces how many frames it's keeping, saves the rest, and returns how many it saved. It changes
// nothing if the folder has an UnknownFile, and fails rather than touch a file that comes or
// changes while it runs.
pub fn resume_frames(
  film: Film,
  shots: [Shot],
  width: Width,
  folder: io.Folder,
  announce: fn(Size),
) -> Int {
  // Nothing is saved or removed until every frame has been examined, and then it spares those.
  claim before remove_damaged(_, listed, spared) { frames_to_keep(entries: listed) returned spared }

  claim before add_missing(_, _, _, _, spared) { frames_to_keep returned spared }
  claim never uses files except [
    take_turn,
    io.Folder.list,
    frames_to_keep,
    remove_damaged,
    add_missing,
    announce,
  ]

  _lock = take_turn(folder)
  entries = folder.list()
  kept = frames_to_keep(film, shots, width, folder, entries)
  announce(kept.size)
  remove_damaged(folder, entries, kept)
  add_missing(film, shots, width, folder, kept)
  check_all_present(folder, shots.size)
  shots.size - kept.size
}

// Nothing but the frames themselves says which film a folder holds, so each of them is examined.
fn frames_to_keep(
  film: Film,
  shots: [Shot],
  width: Width,
  folder: io.Folder,
  entries: [io.Entry],
) -> Set<Int> {
  claim never uses files except [files.read]

  found = cores.map(entries, entry => {
    number = try frame_number(entry.name)
    if entry.stat.kind is not :file { return none }

    match examine(folder, entry, film, shots.get(number), width) {
      :whole => number
      :damaged => none
      :unknown => fail UnknownFile { name: entry.name }
    }
  })

  Set.of(found.filter_map(number => number))
}

type Finding = whole | damaged | unknown

// Decides what a plain file is, given the shot that its name stands for, if the film is that long.
// A power cut can cut a frame off, or leave sectors of it as zeros, but never makes it longer.
fn examine(folder: io.Folder, file: io.Entry, film: Film, wanted: Shot?, width: Width) -> Finding {
  if file.stat.size > frame_size(width) { return :unknown }

  // The card has no black ink. But other pictures do, so this goes by the header first.
  ppm = folder.read(file.name)
  header = frame_header(width)
  start = ppm.first_items(header.size)
  if is_zeros(start) { return :damaged }
  if not header.bytes.starts_with(start) { return :unknown }
  if ppm.size < frame_size(width) or ppm.chunks(sector_size).any(is_zeros) { return :damaged }

  if wanted is some(shot) and is_frame_of(ppm, film, shot, width) { :whole } else { :unknown }
}

fn is_zeros(bytes: [u8]) -> Bool { bytes.all(byte => byte == 0) }

// Removes whatever has a frame's name and wasn't kept, which is the damaged frames and any links.
fn remove_damaged(folder: io.Folder, entries: [io.Entry], kept: Set<Int>) {
  claim before remove_if_unchanged(_, number, _) { not kept.has(number) }
  claim never uses files except [remove_if_unchanged, io.Folder.sync]

  remove_frames(folder, entries, (number, entry) => {
    if not kept.has(number) { remove_if_unchanged(folder, number, entry.stat) }
  })
}

fn remove_if_unchanged(folder: io.Folder, number: Int, examined: io.Stat) {
  name = frame_name(number)
  current = folder.stat(name) else return
  if current != examined { fail folder.error(name, :changed) }
  folder.remove(name, durable: false)
}

fn add_missing(film: Film, shots: [Shot], width: Width, folder: io.Folder, kept: Set<Int>) {
  claim before add_frame(_, number, _) { not kept.has(number) }
  claim never uses files except [add_frame]

  each_frame(film, shots, width, kept, (number, ppm) => add_frame(folder, number, ppm))
}

// Saves a frame only if its name is free.
fn add_frame(folder: io.Folder, number: Int, ppm: [u8]) {
  name = frame_name(number)

  // Folders are never removed, so one may have this name. `save_new` would only say that the name
  // is taken, where a fresh save says that it's a folder.
  if folder.stat(name)?.kind == :folder { fail folder.error(name, :is_folder) }
  folder.save_new(name, ppm, durable: false)
}
