import server/scenarios { CommandResult, read_file_bytes, run_command }
import ./card { draw_frame, draw_svg }
import ./samples { sample_film }

test "the saved frames are the film of the seed and the belonging that were asked for"
    with scenarios {
  set_time_limit(300s)
  film = sample_film(:teapot)
  shots = film.shots()
  scenarios.run(main, autostart: false, () => {
    result = run_command("out --seed 8 --belonging teapot --width 240 --every 100")
    expect result == CommandResult {
      stderr: """
        It was passenger 132 of crowd 11.
        With him: 212 mm of sway, 291 in step, 28 of 300 arrived.
        Without him: 8 mm of sway, 0 in step, 299 of 299 arrived.
        Wrote 10 frames.

        """,
    }

    // That's more than a batch, so it shows that batches keep their order too.
    for number in 0..10 {
      shot = shots[shots.size - 1 - 100 * (9 - number)]
      expect read_file_bytes("out/frame-000{number}.ppm") == draw_frame(film, shot, 240).ppm()
    }

    expect read_file_bytes("out/frame-0010.ppm") is none
  })
}

test format_for {
  "card.svg"        => :svg
  "films/CARD.sVg"  => :svg
  "card.svg/stills" => :ppm
  "card.svg/"       => :ppm
  "card.svgz"       => :ppm
  "svg"             => :ppm
  "-"               => :ppm
}

const needs_folder = "--resume needs a folder of frames, and not an SVG or - (see --help)"

test "a wrong command line or a folder's name is refused before the search" with scenarios {
  (command, exit_code, message) = each(
    (
      "CARD.SVG --every 2",
      2,
      "--every has to be 1 for an SVG, which has the whole film (see --help)",
    ),
    ("- --format gif", 2, "--format has to be one of ppm, svg (see --help)"),
    ("card.svg --seed 8 --resume", 2, needs_folder),
    ("- --seed 8 --resume", 2, needs_folder),
    ("out --format svg --every 2 --resume", 2, needs_folder),
    ("old.svg", 1, "\"old.svg\": it's a folder"),
    ("new/ --format svg", 1, "\"new/\": it's a folder"),
    ("new/. --format svg", 1, "\"new/.\": it's a folder"),
    ("old.svg/. --format svg", 1, "\"old.svg/.\": it's a folder"),
  )
  scenarios.run(main, autostart: false, files: [("old.svg/notes.txt", "keep")], () => {
    expect run_command(command)
      == CommandResult { exit_code: u8(exit_code), stderr: "passenger: {message}\n" }
    expect read_file_bytes("old.svg/notes.txt") == "keep".bytes
  })
}

test "the saved SVG is the whole film of the seed and the belonging that were asked for"
    with scenarios {
  set_time_limit(600s)
  film = sample_film(:teapot)
  scenarios.run(main, autostart: false, () => {
    result = run_command("films/new/card.svg --seed 8 --belonging teapot --width 480")
    expect result == CommandResult {
      stderr: """
        It was passenger 132 of crowd 11.
        With him: 212 mm of sway, 291 in step, 28 of 300 arrived.
        Without him: 8 mm of sway, 0 in step, 299 of 299 arrived.
        Wrote a film of 45.05 seconds.

        """,
    }

    expect read_file_bytes("films/new/card.svg") == draw_svg(film, film.shots(), 480).bytes
  })
}
