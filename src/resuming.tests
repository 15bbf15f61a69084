import file_details
import sim
import system { FakeDisk }
import tasks
import ./disks { at_each_power_cut, drawn, open_out, saved_frames }
import ./film { thin_out }
import ./frame_folder { save_frames, save_stills }
import ./samples { sample_film }

with Fs, Disk, FileInfo, FileControl = FakeDisk.new()

// Resumes a save in out/, and returns how many frames were kept.
fn resume(film: Film, shots: [Shot], width: Width) -> Int {
  var kept = -1
  written = resume_frames(film, shots, width, open_out(), count => { kept = count })
  expect written == shots.size - kept
  kept
}

test "resuming writes just the missing frames, wherever they fall" {
  set_time_limit(120s)
  film = sample_film(:fern)
  shots = thin_out(film.shots(), 250)
  whole = drawn(film, shots, 4)
  for present in 0..16 {
    with Fs, Disk, FileInfo, FileControl = FakeDisk.new() {
      io.make_folders("out")
      for number in 0..4 {
        if (present >> number) & 1 == 1 { io.save("out/{frame_name(number)}", whole[number]) }
      }

      io.save("out/notes.txt", "keep")
      io.save("out/frame-00001.ppm", "mine")
      untouched = io.list("out")
      expect resume(film, shots, 4) == untouched.size - 2
      expect io.list_names("out").size == 6
      for number in 0..4 { expect io.read("out/{frame_name(number)}") == whole[number] }
      for entry in untouched { expect io.stat("out/{entry.name}") == entry.stat }
    }
  }
}

test "a damaged frame counts as missing, and one past the film's end is removed" {
  set_time_limit(120s)
  film = sample_film(:fern)
  shots = film.shots().last_items(2)
  whole = drawn(film, shots, 24)
  frame = whole[0]
  damaged = [0, 1, 12, 13, 512, frame.size - 1].map(size => copy frame[..size])
    + [0, 1, 2].map(lost => List.filled_by(frame.size, at => {
      if at / 512 == lost { u8(0) } else { frame[at] }
    }))

  for contents in damaged {
    Fs.files["out/frame-0000.ppm"] = contents
    Fs.files["out/frame-0001.ppm"] = whole[1]
    Fs.files["out/frame-0002.ppm"] = contents
    expect resume(film, shots, 24) == 1
    expect saved_frames() == whole
  }
}

// Each of these is like a header of width 24, in some way, and isn't one.
fn other_headers() -> List<List<u8>> {
  header = "P6\n24 18\n255\n".bytes
  var headers = [
    "P6\n# mine\n24 18\n255\n",
    "P6 24 18 255\n",
    "P6\n24\n18\n255\n",
    "P6\n24 18\n255 ",
    "P6\r\n24 18\r\n255\r\n",
    "P6\n024 18\n255\n",
    "P3\n2 1\n255\n",
    "P5\n24 18\n255\n",
    "P6\n12 18\n65535\n",
    "P6\n18 24\n255\n",
    "P6\n20 15\n255\n",
    "P6\n240 180\n255\n",
    "buy a fern\n",
  ].map(text => copy text.bytes)

  // One byte of ours is wrong, or all but one are zeros.
  for odd in 0..header.size {
    headers.push(List.filled_by(header.size, at => if at == odd { u8(0) } else { header[at] }))
    headers.push(List.filled_by(header.size, at => if at == odd { header[at] } else { u8(0) }))
  }

  headers
}

test "a file that doesn't begin as the film's frames do is refused, however damaged it looks" {
  set_time_limit(120s)
  film = sample_film(:fern)
  shots = film.shots().last_items(1)
  name = each("frame-0000.ppm", "frame-0500.ppm")
  for header in other_headers() {
    for size in [header.size, 513, 913, frame_size(24) - 1, frame_size(24), frame_size(24) + 1] {
      for black in [0, 1, 600, size] {
        Fs.files["out/{name}"] = List.filled_by(size, at => {
          header.get(at) else if at < size - black { u8('x') } else { u8(0) }
        })

        Fs.files["out/frame-0001.ppm"] = []
        before = copy Fs.files
        expect resume(film, shots, 24) fails UnknownFile { name }
        expect Fs.files == before
      }
    }
  }
}

test "a frame that's cut off anywhere counts as missing, with or without its first sector" {
  set_time_limit(120s)
  film = sample_film(:fern)
  shots = film.shots().last_items(1)
  whole = drawn(film, shots, 4)
  frame = each(whole[0], List.filled(frame_size(4), u8(0)))
  for size in 0..frame.size {
    Fs.files["out/frame-0000.ppm"] = copy frame[..size]
    expect resume(film, shots, 4) == 0
    expect saved_frames() == whole
  }
}

test "a file that's longer than a frame is refused, even if it begins like a damaged one" {
  film = sample_film(:fern)
  shots = film.shots().last_items(1)
  for start in ["", "P6\n24 18\n255\n"] {
    longer = List.filled_by(frame_size(24) + 1, at => start.get(at) else u8(0))
    Fs.files["out/frame-0000.ppm"] = longer
    expect resume(film, shots, 24) fails UnknownFile { .. }
    expect saved_frames() == [longer]
  }
}

test "a picture that comes after the frames have been examined is spared" {
  film = sample_film(:fern)
  shots = film.shots().last_items(2)
  Fs.files["out/frame-0000.ppm"] = []
  path = each("out/frame-0000.ppm", "out/frame-0001.ppm", "out/frame-0500.ppm")
  _ = resume_frames(film, shots, 4, open_out(), _ => {
    Fs.files[path] = copy "mine".bytes
  }) catch io.Error { reason: :changed | :exists, .. } {
    0
  }

  expect Fs.files.get(path) == "mine".bytes
}

test "resuming says so if a folder has a frame's name" {
  film = sample_film(:fern)
  io.make_folders("out/frame-0000.ppm")
  expect resume(film, film.shots().last_items(1), 4) fails io.Error { reason: :is_folder, .. }
}

test "resuming replaces a link that has a frame's name, and spares what it leads to" {
  film = sample_film(:fern)
  shots = film.shots().last_items(1)
  Fs.files["out/notes.txt"] = copy "keep".bytes
  file_details.make_symlink("notes.txt", "out/frame-0000.ppm")
  expect resume(film, shots, 4) == 0
  expect saved_frames() == drawn(film, shots, 4)
  expect Fs.files["out/notes.txt"] == "keep".bytes
}

test "resuming another film's save is refused, and changes nothing" {
  set_time_limit(120s)
  film = sample_film(:fern)
  shots = thin_out(film.shots(), 300)
  other = match each(0..7) {
    0 => drawn(sample_film(:teapot), shots, 96)
    1 => drawn(sample_film(:fern, :latest_to_tip), shots, 96)
    2 => drawn(film, shots, 95)
    3 => drawn(film, shots, 97)
    4 => drawn(film, thin_out(film.shots(), 290), 96)  // It begins and ends the same.
    5 => drawn(film, shots + [shots[3]], 96)
    else => drawn(film, shots[..2], 96) + drawn(sample_film(:teapot), shots[2..3], 96)
  }

  for number, frame in other { Fs.files["out/{frame_name(number)}"] = frame }
  Fs.files["out/frame-0001.ppm"] = []
  before = copy Fs.files
  expect resume(film, shots, 96) fails UnknownFile { .. }
  expect Fs.files == before
}

test "a save that's killed at any point can be resumed, even on a disk with no locks or links" {
  set_time_limit(120s)
  film = sample_film(:fern)
  shots = film.shots().last_items(2)
  whole = drawn(film, shots, 4)
  (is_basic, is_afresh) = (each(false, true), each(false, true))
  at_each_power_cut(1, (edit cut) => with Fs, Disk, FileInfo, FileControl = FakeDisk.new() {
    Fs.has_flock = not is_basic
    Fs.supports_links = not is_basic
    Fs.supports_new_renames = not is_basic
    cut.during(() => {
      if is_afresh { save_frames(film, shots, 4, open_out()) } else { _ = resume(film, shots, 4) }
    })

    Disk.power_loss_after = -1
    Disk.kill_process()
    _ = resume(film, shots, 4)
    expect saved_frames() == whole
    if not is_basic { expect io.list_names("out").size == 2 }
  })
}

test "however often the power fails, resuming ends with the frames of an unbroken save" {
  set_time_limit(300s)
  film = sample_film(:fern)
  shots = thin_out(film.shots(), 400)
  whole = drawn(film, shots, 24)  // A frame has three sectors, so it can be torn.
  at_each_power_cut(4, (edit cut) => with Fs, Disk, FileInfo, FileControl = FakeDisk.new() {
    io.make_folders("out")
    io.save("out/notes.txt", "keep")
    cut.during(() => save_frames(film, shots, 24, open_out()))
    Disk.restart(cut.luck + 4 * cut.changes)

    Disk.power_loss_after = 4 * cut.luck + cut.changes % 4
    _ = resume(film, shots, 24) catch io.Error { .. } { 0 }
    Disk.restart(cut.luck + 7 * cut.changes)

    intact = saved_frames().count(frame => whole.has(frame))
    expect resume(film, shots, 24) == intact
    expect saved_frames() == whole
    expect Fs.files["out/notes.txt"] == "keep".bytes
  })
}

test "a save that keeps filling the disk gets further each time that it's resumed" {
  film = sample_film(:fern)
  shots = film.shots().last_items(3)
  io.make_folders("out")
  for count in 1..=2 {
    Fs.free_bytes = frame_size(24) * 3 / 2
    expect resume(film, shots, 24) fails io.Error { reason: :full, .. }
    expect saved_frames().size == count
  }

  Fs.free_bytes = frame_size(24)
  expect resume(film, shots, 24) == 2
  expect saved_frames() == drawn(film, shots, 24)
}

test "runs that resume at the same time write each frame once" {
  set_time_limit(120s)
  film = sample_film(:fern)
  shots = film.shots().last_items(3)
  save_stills(film, 3)
  io.remove("out/frame-0001.ppm")
  kept = simulate(only: [], () => tasks.map([1, 2, 3], _ => resume(film, shots, 4)))
  expect kept.sorted() == [2, 3, 3]
  expect saved_frames() == drawn(film, shots, 4)
}

test "a resume that overlaps another film's save leaves that film, whole" {
  set_time_limit(120s)
  film = sample_film(:fern)
  shots = film.shots().last_items(3)
  save_stills(film, 1)
  simulate(only: [], () => {
    _ = tasks.map([true, false], is_resuming => if is_resuming {
      _ = resume(film, shots, 4) catch UnknownFile { .. } { 0 }
    } else {
      save_frames(film, shots[..2], 8, open_out())
    })
  })

  expect saved_frames() == drawn(film, shots[..2], 8)
}
