// Writes a film as one SVG, to a file or to standard output.
import cli
import io
import ./card { Width, draw_svg }
import ./film { Film, Shot }

// Makes the folders on the way to a file, and fails if its own name is a folder's.
pub fn make_way(file: cli.File) {
  path = file.path()
  is_folder =
    file.text().split('/').last() is some("" | "." | "..") or io.stat(path)?.kind == :folder
  if is_folder { fail io.error(path, :is_folder) }

  io.make_folders("{file.setting().parent_folder()}")
}

// A file is replaced whole or not at all, so runs that share one needn't take turns.
pub fn write_svg(film: Film, shots: [Shot], width: Width, file: Path?) {
  claim never uses files except [io.save_or_print]

  svg = draw_svg(film, shots, width)
  io.save_or_print(file, add => add(svg))
}
