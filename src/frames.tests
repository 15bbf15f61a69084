import system { FakeDisk }
import ./samples { sample_film }

with Fs, Disk, FileInfo, FileControl = FakeDisk.new()

test "thinning out keeps evenly spaced frames, and always the last" {
  shots = List.filled_by(7, tick => Shot { tick })
  expect thin_out(shots, 1) == shots
  expect thin_out(shots, 4) == [shots[2], shots[6]]
  expect thin_out(shots, Int.max_value()) == [shots[6]]
  expect thin_out([], 3).is_empty()
}

test is_left_over {
  "frame-0003.ppm", 3     => true
  "frame-0002.ppm", 3     => false
  "frame-3.ppm", 3        => false
  "frame-0003.ppm.bak", 3 => false
  "0003", 3               => false
  "holiday.ppm", 3        => false
}

// Saves this many of a film's frames in out/, as small as they come.
fn save_stills(film: Film, count: Size) {
  io.make_folders("out")
  save_frames(film, film.shots().last_items(count), 4, "out")
}

test "a picture that's named after a date isn't taken for a frame" {
  Fs.files["out/frame-20260101.ppm"] = copy "mine".bytes
  save_stills(sample_film(:fern), 1)
  expect io.list_names("out") == ["frame-0000.ppm", "frame-20260101.ppm"]
}

test "saving a film removes the files named frame-NNNN.ppm, and touches nothing else" {
  var kept = List<Text>()
  for prefix in ["frame-", "frame-frame-", "Frame-", "frame", ".frame-", ""] {
    for number in ["", "7", "777", "07777", "10000", "20260101", "+777", "-777", "77e7", "٧٧"] {
      kept.push("out/{prefix}{number}.ppm")
    }

    for suffix in ["", ".ppm.ppm", ".ppm.bak", ".PPM", ".png", ".ppm/inside"] {
      kept.push("out/{prefix}0777{suffix}")
    }

    if prefix != "frame-" { kept.push("out/{prefix}0888.ppm") }
  }

  for path in kept { Fs.files[path] = copy "mine".bytes }
  for number in ["0001", "0888", "9999"] { Fs.files["out/frame-{number}.ppm"] = copy "old".bytes }
  io.make_folders("out/frame-0999.ppm")

  save_stills(sample_film(:fern), 1)
  expect Set.of(Fs.files.keys()) == Set.of(kept + ["out/frame-0000.ppm"])
  expect kept.all(path => Fs.files[path] == "mine".bytes)
  expect Fs.is_folder("out/frame-0999.ppm")
}

test "a save that fails doesn't leave the old film's ending after the new film's start" {
  verdict = sample_film(:fern).verdict
  save_stills(Film(verdict, :teapot), 3)
  old_ending = Fs.files["out/frame-0002.ppm"]

  // A folder is in the way of the second frame.
  io.remove("out/frame-0001.ppm")
  io.make_folders("out/frame-0001.ppm")
  expect save_stills(Film(verdict, :fern), 3) fails io.Error { .. }
  expect Fs.files.get("out/frame-0002.ppm") != old_ending
}
