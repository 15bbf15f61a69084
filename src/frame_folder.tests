import sim
import system { FakeDisk }
import tasks
import ./disks { at_each_power_cut, drawn, open_out, saved_frames }
import ./samples { sample_film }

with Fs, Disk, FileInfo, FileControl = FakeDisk.new()

test frame_number {
  "frame-0003.ppm"     => 3
  "frame-0000.ppm"     => 0
  "frame-3.ppm"        => none
  "frame-0003.ppm.bak" => none
  "0003"               => none
  "holiday.ppm"        => none
}

// Saves this many of a film's frames in out/, as small as they come.
pub fn save_stills(film: Film, count: Size) {
  save_frames(film, film.shots().last_items(count), 4, open_out())
}

test "a picture that's named after a date isn't taken for a frame" {
  Fs.files["out/frame-20260101.ppm"] = copy "mine".bytes
  save_stills(sample_film(:fern), 1)
  expect io.list_names("out") == ["frame-0000.ppm", "frame-20260101.ppm"]
}

test "saving a film removes the files named frame-NNNN.ppm, and touches nothing else" {
  var kept = List<Text>()
  for prefix in ["frame-", "frame-frame-", "Frame-", "frame", ".frame-", ""] {
    for number in ["", "7", "777", "07777", "10000", "20260101", "+777", "-777", "77e7", "٧٧"] {
      kept.push("out/{prefix}{number}.ppm")
    }

    for suffix in ["", ".ppm.ppm", ".ppm.bak", ".PPM", ".png", ".ppm/inside"] {
      kept.push("out/{prefix}0777{suffix}")
    }

    if prefix != "frame-" { kept.push("out/{prefix}0888.ppm") }
  }

  for path in kept { Fs.files[path] = copy "mine".bytes }
  for number in ["0001", "0888", "9999"] { Fs.files["out/frame-{number}.ppm"] = copy "old".bytes }
  io.make_folders("out/frame-0999.ppm")

  save_stills(sample_film(:fern), 1)
  expect Set.of(Fs.files.keys()) == Set.of(kept + ["out/frame-0000.ppm"])
  expect kept.all(path => Fs.files[path] == "mine".bytes)
  expect Fs.is_folder("out/frame-0999.ppm")
}

test "a save that fails doesn't leave the old film's ending after the new film's start" {
  verdict = sample_film(:fern).verdict
  save_stills(Film(verdict, :teapot), 3)
  old_ending = Fs.files["out/frame-0002.ppm"]

  // A folder is in the way of the second frame.
  io.remove("out/frame-0001.ppm")
  io.make_folders("out/frame-0001.ppm")
  expect save_stills(Film(verdict, :fern), 3) fails io.Error { .. }
  expect Fs.files.get("out/frame-0002.ppm") != old_ending
}

test "wherever a save is stopped, the folder never holds parts of two films" {
  set_time_limit(120s)
  film = sample_film(:fern)
  old_film = List.filled_by(each(2, 5), number => copy "old {number}".bytes)
  new_film = drawn(film, film.shots().last_items(3), 4)
  at_each_power_cut(8, (edit cut) => with Fs, Disk, FileInfo, FileControl = FakeDisk.new() {
    for number, frame in old_film { Fs.files["out/frame-000{number}.ppm"] = frame }
    cut.during(() => save_stills(film, 3))

    // This is what a kill or a failing disk leaves: the start of one film.
    left = saved_frames()
    expect left == old_film.first_items(left.size) or left == new_film.first_items(left.size)
    expect left.size == 0 or Fs.files.has("out/frame-000{left.size - 1}.ppm")
    if cut.is_too_late { expect left == new_film }

    // A power cut can also lose or tear frames.
    Disk.restart(cut.luck)
    expect saved_frames().count(frame => old_film.has(frame)) is 0
      or saved_frames().all(frame => old_film.has(frame))
  })
}

test "a film can be saved on a disk that can't sync or lock a folder" {
  Fs.has_flock = false
  Fs.can_sync_folders = false
  save_stills(sample_film(:fern), 2)
  expect saved_frames().size == 2
}

test "saves that overlap in one folder leave one of their films, whole" {
  set_time_limit(120s)
  film = sample_film(:fern)
  shots = film.shots()
  jobs: List<(Size, Width)> = [(3, 4), (2, 8), (4, 12)]
  io.make_folders("out")
  simulate(only: [], () => {
    _ = tasks.map(
      jobs,
      ((count, width)) => save_frames(film, shots.last_items(count), width, open_out()),
    )
  })

  expect jobs.any(((count, width)) => saved_frames() == drawn(film, shots.last_items(count), width))
}
