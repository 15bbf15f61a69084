import sim
import system { FakeDisk }
import tasks
import ./crossing
import ./disks { at_each_power_cut }
import ./samples { sample_film }

with Fs, Disk, FileInfo, FileControl = FakeDisk.new()

const ending = [Shot { tick: crossing.duration, ending: 6.0 }]

test "wherever a save is stopped, the file is the old one or the whole new one" {
  set_time_limit(120s)
  film = sample_film(:fern)
  new_film = draw_svg(film, ending, 960).into_bytes()
  old_film: List<u8>? = each(none, copy "old".bytes)
  at_each_power_cut(3, (edit cut) => with Fs, Disk, FileInfo, FileControl = FakeDisk.new() {
    if old_film is some(contents) { Fs.files["card.svg"] = contents }
    Fs.files["frame-0000.ppm"] = copy "mine".bytes
    cut.during(() => write_svg(film, ending, 960, "card.svg"))

    // First as a kill or a failing disk leaves it, and then as a power cut does.
    for _ in 0..2 {
      left = Fs.files.get("card.svg")
      expect left == new_film or left == old_film and not cut.is_too_late
      expect Fs.files["frame-0000.ppm"] == "mine".bytes
      Disk.restart(cut.luck)
    }
  })
}

test "saves that overlap leave one of their films, whole, and nothing else" {
  set_time_limit(120s)
  film = sample_film(:fern)
  widths: List<Width> = [4, 960, 7680]
  simulate(only: [], () => {
    _ = tasks.map(widths, width => write_svg(film, ending, width, "card.svg"))
  })

  expect Fs.files.keys() == ["card.svg"]
  expect widths.any(width => Fs.files["card.svg"] == draw_svg(film, ending, width).bytes)
}
