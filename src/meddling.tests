// Somebody else changes the folder before each of a save's file operations in turn.
import file_details
import io
import sim
import tasks
import server/scenarios { start_command, write_file }
import ./disks { drawn }
import ./film { Film, Shot }
import ./frame_folder { save_frames }
import ./resuming { resume_frames }
import ./samples { sample_film }

data Ending { exit_code: Int?, message: Text }

const success = Ending { exit_code: 0, message: "" }

// What main does with the folder `current`, with a sleep in place of the search.
fn save(film: Film, shots: [Shot], is_resuming: Bool) -> u8 {
  {
    folder = io.Folder.open_or_create("current")
    _ = tasks.sleep(10s)
    if is_resuming {
      _ = resume_frames(film, shots, 4, folder, _ => {})
    } else {
      save_frames(film, shots, 4, folder)
    }
  } catch e {
    return io.report(1, "{e}")
  }

  0
}

// `current` is a link to take1, which has a damaged frame, a whole one and a missing one. `check`
// is given how the save ended, and the film's frames.
fn meddle_at_each_step(is_resuming: Bool, meddle: concurrent fn(), check: fn(Ending, [List<u8>])) {
  film = sample_film(:fern)
  shots = film.shots().last_items(3)
  whole = drawn(film, shots, 4)
  var step = 1, is_finished = false
  while not is_finished {
    scenarios.run(() => save(film, shots, is_resuming), autostart: false, () => {
      write_file("take1/frame-0000.ppm", "")
      write_file("take1/frame-0001.ppm", whole[1])
      file_details.make_symlink("take1", "current")
      saving = start_command("")
      _ = tasks.sleep(5s)
      (exit_code, meddled) =
        sim.pause_at_file_operation(step, 1m, () => saving.wait_for_exit(5m), _ => meddle())
      is_finished = meddled is none
      if not is_finished { check(Ending { exit_code, message: saving.stderr() }, whole) }
    })

    step += 1
  }

  expect step > 10
}

fn contents(folder: Path) -> List<List<u8>> {
  io.list_names(folder).map(name => io.read("{folder}/{name}"))
}

test "a save finishes in its own folder, whenever another takes its name" with scenarios {
  set_time_limit(120s)
  is_renamed = each(false, true)
  own: Path = if is_renamed { "renamed" } else { "take1" }
  meddle_at_each_step(
    each(false, true),
    () => {
      if is_renamed {
        io.rename("take1", "renamed")
        io.make_folders("take1")
      } else {
        io.make_folders("take2")
        io.remove("current")
        file_details.make_symlink("take2", "current")
      }

      for number in 0..4 { io.save("current/frame-000{number}.ppm", "other") }
    },
    (ending, whole) => {
      expect ending == success
      expect contents(own) == whole
      expect contents("current") == List.filled(4, copy "other".bytes)
    },
  )
}

test "a save that loses a frame before it's done writes it again or fails" with scenarios {
  set_time_limit(120s)
  lost = each(0, 1)
  meddle_at_each_step(
    each(false, true),
    () => {
      if not io.exists("take1/frame-0002.ppm") { io.remove("take1/frame-000{lost}.ppm") }
    },
    (ending, whole) => {
      if contents("take1") == whole {
        expect ending == success
      } else {
        expect ending == Ending {
          exit_code: 1,
          message: "\"current/frame-000{lost}.ppm\": no such file or folder\n",
        }
      }
    },
  )
}

test "a resume spares a picture that takes a free name, whenever it comes" with scenarios {
  set_time_limit(120s)
  name = each("frame-0000.ppm", "frame-0002.ppm", "frame-0500.ppm")
  meddle_at_each_step(
    true,
    () => {
      io.save("picture", "mine")
      io.rename_new("picture", "take1/{name}") catch io.Error { reason: :exists, .. } {}
    },
    (ending, whole) => {
      if io.exists("picture") {  // The name was taken.
        expect ending == success and contents("take1") == whole
      } else {
        expect io.read("take1/{name}") == "mine".bytes
        if ending == success {
          expect contents("take1") == whole + [copy "mine".bytes]
        } else {
          expect ending.exit_code == 1 and ending.message.contains(name)
        }
      }
    },
  )
}
