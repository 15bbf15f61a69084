import server/scenarios { CommandResult, read_file_bytes, run_command }
import ./card { draw_frame }
import ./samples { sample_film }

test "the saved frames are the film of the seed and the belonging that were asked for"
    with scenarios {
  set_time_limit(300s)
  film = sample_film(:teapot)
  shots = film.shots()
  scenarios.run(main, autostart: false, () => {
    result = run_command("out --seed 8 --belonging teapot --width 240 --every 100")
    expect result == CommandResult {
      stderr: """
        It was passenger 132 of crowd 11.
        With him: 212 mm of sway, 291 in step, 28 of 300 arrived.
        Without him: 8 mm of sway, 0 in step, 299 of 299 arrived.
        Wrote 10 frames.

        """,
    }

    // That's more than a batch, so it shows that batches keep their order too.
    for number in 0..10 {
      shot = shots[shots.size - 1 - 100 * (9 - number)]
      expect read_file_bytes("out/frame-000{number}.ppm") == draw_frame(film, shot, 240).ppm()
    }

    expect read_file_bytes("out/frame-0010.ppm") is none
  })
}
