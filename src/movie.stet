// Writes a film as one SVG, to a file or to standard output.
import cli
import io
import ./card { Width, draw_svg }
import ./film { Film, Shot }

// Makes the folders on the way to a file, and fails if its own name is a folder's, or if one on the
// way isn't.
pub fn make_way(file: cli.File) {
  path = file.path()
  is_folder =
    file.text().split('/').last() is some("" | "." | "..") or io.stat(path)?.kind == :folder
  if is_folder { fail io.error(path, :is_folder) }

  parent: Path = "{file.setting().parent_folder()}"
  if is_behind_file(path) { fail io.error(parent, :not_folder) }
  io.make_folders(parent)
}

// The limits don't let us look at a file that's on the way, so this asks about the whole path.
fn is_behind_file(path: Path) -> Bool {
  if io.exists(path) { return false }
  _ = io.open(path) catch e { return e.reason is :not_folder }
  false
}

// A file is replaced whole or not at all, so runs that share one needn't take turns.
pub fn write_svg(film: Film, shots: [Shot], width: Width, file: Path?) {
  claim never uses files except [io.save_or_print]

  svg = draw_svg(film, shots, width)
  io.save_or_print(file, add => add(svg))
}
