import cli
import io
import system
import ./belongings { Belonging }
import ./card { Width }
import ./crossing { Crossing, duration }
import ./film { Film, Shot, frames_per_second }
import ./frames { Interval }
import ./inquiry

// Makes an animated safety card about the one person without whom a footbridge wouldn't have
// wobbled. Its frames are saved as PPM files in FOLDER, or printed if that is -.
//
// Warning: saving frames removes any frame-NNNN.ppm that's in the folder, without asking.
data Options {
  folder: cli.FileOrDash,
  seed: Int = 1,                 // choose the crowds
  belonging: Belonging = :fern,  // what he carries
  width: Width = 960,            // of a frame, in pixels
  interval: Interval = 1,        // keep one frame in N, ending with the last
}

Options is cli.Cli {
  folder as "FOLDER", belonging as "--belonging", interval as "--every N"
}

spec fn ends_by_banning(film: Film, shots: [Shot], belonging: Belonging) -> Bool {
  film.banned == belonging and shots.last() == Shot { tick: duration, ending: 6.0 }
}

fn make_card(options: Options) {
  claim before inquiry.investigate(seed) { seed == options.seed }

  // Whichever way the frames leave, they end with the finished ban of the thing that was asked for.
  claim before frames.save_frames(film, shots, _, _) {
    ends_by_banning(film, shots, options.belonging)
  }

  claim before frames.print_frames(film, shots, _) {
    ends_by_banning(film, shots, options.belonging)
  }

  // The folder comes first, so that nobody waits for the search to hear of a mistake in its name.
  folder = options.folder.path()
  if folder is some(path) { io.make_folders(path) }

  film = Film(inquiry.investigate(options.seed), options.belonging)
  tell("It was passenger {film.verdict.culprit + 1} of crowd {film.verdict.crowd_number + 1}.")
  tell("With him: {outcome(film.upper[duration])}.")
  tell("Without him: {outcome(film.lower[duration])}.")

  shots = frames.thin_out(film.shots(), options.interval)
  if folder is some(path) {
    frames.save_frames(film, shots, options.width, path)
  } else {
    frames.print_frames(film, shots, options.width)
  }

  pace = if options.interval == 1 { ", to be played at {frames_per_second} a second" } else { "" }
  tell("Wrote {shots.size.with_noun("frame", "frames")}{pace}.")
}

fn outcome(end: Crossing) -> Text {
  millimetres = (end.worst_sway * 1000.0).to_fixed(0)
  "{millimetres} mm of sway, {end.most_in_step} in step, {end.arrived()} of {end.walkers.size} arrived"
}

// Standard output is kept for the frames.
fn tell(line: Str) { Log.line("{system.unquoted_line(line)}") }

fn main() -> u8 {
  options = cli.read<Options>("passenger") catch e { return cli.report(e) }
  make_card(options) catch e { return io.report(1, "passenger: {e}") }
  0
}
