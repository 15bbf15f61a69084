// What the tests of saving share: a fake disk whose power fails, and a folder of frames on it.
import io
import system { FakeDisk }
import ./card { Width, draw_frame }
import ./film { Film, Shot }

with Fs, Disk, FileInfo, FileControl = FakeDisk.new()

// What the frames of these shots should hold.
pub fn drawn(film: Film, shots: [Shot], width: Width) -> List<List<u8>> {
  shots.map(shot => draw_frame(film, shot, width).ppm())
}

pub fn open_out() -> io.Folder { io.Folder.open_or_create("out") }

// What the files in out/ with a frame's name hold, in the order that they'd be played.
pub fn saved_frames() -> List<List<u8>> {
  paths = Fs.files.keys().filter(path => path.starts_with("out/frame-"))
  paths.sorted().map(path => Fs.files[path])
}

pub data PowerCut {
  changes: Int,               // How many changes the disk makes before its power fails.
  luck: Int,                  // A seed for Disk.restart, which decides what's lost.
  is_too_late: Bool = false,  // Whether the save finished first.
}

// Runs a save with the power set to fail. The disk is left as a kill would leave it, until the test
// restarts it.
pub fn PowerCut.during<E>(edit self, save: fn() fails E | io.Error) {
  Disk.power_loss_after = @changes
  save() catch io.Error { .. } { return }
  @is_too_late = true
}

// Tries a cut at each change in turn, with this many seeds for each, until the save finishes first.
// `attempt` has to provide its own fresh disk, since a `with` here wouldn't apply to it.
pub fn at_each_power_cut<E>(lucks: Size, attempt: fn(edit PowerCut) fails E) {
  var changes = 0, is_finished = false
  while not is_finished {
    for luck in 0..lucks {
      var cut = PowerCut { changes, luck }
      attempt(edit cut)
      is_finished = cut.is_too_late
    }

    changes += 1
  }

  expect changes > 3  // The cuts really did stop the save.
}
