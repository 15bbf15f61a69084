import cli
import io
import system
import ./belongings { Belonging }
import ./card { Width }
import ./crossing { Crossing, duration }
import ./film { Film, Interval, Shot, frames_per_second, thin_out }
import ./frame_folder { save_frames }
import ./frames { print_frames }
import ./inquiry
import ./resuming { resume_frames }
import ./svg_file

type Format = ppm | svg

// Makes an animated safety card about the one person without whom a footbridge wouldn't have
// wobbled. NAME is a file for an SVG that plays in a browser, or a folder for frames as PPM files.
// If it is -, they're printed.
//
// Warning: saving frames removes any frame-NNNN.ppm that's in the folder, without asking. With
// --resume, the film's whole frames stay, and a folder that has another film's is refused.
data Options {
  name: cli.FileOrDash,
  format: Format?,               // svg if NAME ends in .svg, and otherwise ppm
  seed: Int = 1,                 // choose the crowds
  belonging: Belonging = :fern,  // what he carries
  width: Width = 960,            // of the picture, in pixels
  interval: Interval = 1,        // keep one ppm frame in N, ending with the last
  resume: Bool,                  // keep the folder's frames, and write only the missing ones
}

Options is cli.Cli {
  name as "NAME", format as "--format FORMAT", belonging as "--belonging", interval as "--every N"
}

fn Options.chosen_format(self) -> Format { @format else format_for(@name.text()) }

fn format_for(name: Str) -> Format {
  if name.lower_ascii().ends_with(".svg") { :svg } else { :ppm }
}

fn read_options() -> Options {
  options = cli.read<Options>("passenger")
  if options.resume and (options.chosen_format() is :svg or options.name.file() is none) {
    fail cli.invalid("passenger", "--resume needs a folder of frames, and not an SVG or -")
  }

  if options.chosen_format() is :svg and options.interval != 1 {
    fail cli.invalid("passenger", "--every has to be 1 for an SVG, which has the whole film")
  }

  options
}

// Where the film goes, and in what form.
type Destination =
  | svg(Path?)  // It's printed if there's no path.
  | printed_frames
  | fresh_folder(io.Folder)
  | resumed_folder(io.Folder)

// Makes any folders that the name needs, and fails if the film couldn't be saved under it.
fn prepare_destination(options: Options) -> Destination {
  match (options.chosen_format(), options.name.file()) {
    (:svg, none) => :svg(none)
    (:svg, some(file)) => {
      svg_file.prepare_path(file)
      :svg(file.path())
    }
    (:ppm, none) => :printed_frames
    (:ppm, some(file)) => {
      folder = io.Folder.open_or_create(file.path())
      if options.resume { :resumed_folder(folder) } else { :fresh_folder(folder) }
    }
  }
}

spec fn ends_by_banning(film: Film, shots: [Shot], belonging: Belonging) -> Bool {
  film.banned == belonging and shots.last() == Shot { tick: duration, ending: 6.0 }
}

fn make_card(options: Options) {
  claim before inquiry.investigate(seed) { seed == options.seed }

  // Whichever way the frames leave, they end with the finished ban of the thing that was asked for.
  claim before save_frames(film, shots, _, _) { ends_by_banning(film, shots, options.belonging) }

  claim before resume_frames(film, shots, _, _, _) {
    ends_by_banning(film, shots, options.belonging)
  }

  claim before print_frames(film, shots, _) { ends_by_banning(film, shots, options.belonging) }

  claim before svg_file.write_svg(film, shots, _, _) {
    ends_by_banning(film, shots, options.belonging)
  }

  // Saving an SVG never removes or writes a frame.
  claim if options.chosen_format() is :svg { save_frames never called }
  claim if options.chosen_format() is :svg { resume_frames never called }

  // With --resume, a save never starts afresh, and never saves over a file.
  claim if options.resume { save_frames never called }
  claim if options.resume { io.Folder.save never called }

  // Frames are only reached through one open folder, so it doesn't matter what its name comes to
  // mean. It's opened before the search.
  claim io.Folder.open_or_create.calls.size <= 1
  claim before io.Folder.open_or_create(_) { not inquiry.investigate called }
  claim never uses files except [
    io.Folder.open_or_create,
    io.Folder.lock,
    io.Folder.list,
    io.Folder.stat,
    io.Folder.read,
    io.Folder.remove,
    io.Folder.sync,
    io.Folder.save,
    io.Folder.save_new,
    svg_file.prepare_path,
    svg_file.write_svg,
  ]

  claim if options.chosen_format() is :ppm { svg_file.prepare_path never called }
  claim if options.chosen_format() is :ppm { svg_file.write_svg never called }

  // The name comes first, so that nobody waits for the search to hear of a mistake in it.
  destination = prepare_destination(options)

  film = Film(inquiry.investigate(options.seed), options.belonging)
  tell("It was passenger {film.verdict.culprit + 1} of crowd {film.verdict.crowd_number + 1}.")
  tell("With him: {outcome(film.upper[duration])}.")
  tell("Without him: {outcome(film.lower[duration])}.")

  shots = thin_out(film.shots(), options.interval)
  match destination {
    :svg(path) => {
      svg_file.write_svg(film, shots, options.width, path)
      seconds = F64(shots.size) / F64(frames_per_second)
      tell("Wrote a film of {seconds.to_fixed(2)} seconds.")
    }
    :printed_frames => {
      print_frames(film, shots, options.width)
      tell_written(shots.size, options.interval)
    }
    :fresh_folder(folder) => {
      save_frames(film, shots, options.width, folder)
      tell_written(shots.size, options.interval)
    }
    :resumed_folder(folder) => {
      written = resume_frames(film, shots, options.width, folder, kept => {
        tell("Kept {kept}/{shots.size} frames.")
      })

      tell_written(written, options.interval)
    }
  }
}

fn tell_written(count: Int, interval: Interval) {
  pace = if interval == 1 { ", to be played at {frames_per_second} a second" } else { "" }
  tell("Wrote {count.with_noun("frame", "frames")}{pace}.")
}

fn outcome(end: Crossing) -> Text {
  millimetres = (end.worst_sway * 1000.0).to_fixed(0)
  "{millimetres} mm of sway, {end.most_in_step} in step, {end.arrived()} of {end.walkers.size} arrived"
}

// Standard output is kept for the film.
fn tell(line: Str) { Log.line("{system.unquoted_line(line)}") }

fn main() -> u8 {
  options = read_options() catch e { return cli.report(e) }
  make_card(options) catch e { return io.report(1, "passenger: {e}") }
  0
}
