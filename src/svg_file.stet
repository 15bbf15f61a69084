// Writes a film as one SVG, to a file or to standard output.
import cli
import io
import unix { FileInfo }
import ./card { Width, draw_svg }
import ./film { Film, Shot }

// Makes any missing folders above the file. It fails if the file's name is a folder's, or if
// something that isn't a folder stands where one is needed.
pub fn prepare_path(file: cli.File) {
  path = file.path()
  is_folder =
    file.text().split('/').last() is some("" | "." | "..") or io.stat(path)?.kind == :folder
  if is_folder { fail io.error(path, :is_folder) }

  parent: Path = "{file.setting().parent_folder()}"
  if is_behind_file(path) { fail io.error(parent, :not_folder) }
  io.make_folders(parent)
}

// The limits don't let us look at a file that's on the way, so this asks about the whole path. It
// can't use io.stat, which gives the same answer for such a path as for one that's just missing.
fn is_behind_file(path: Path) -> Bool { FileInfo.stat(:path(path), false) is :failed(:not_folder) }

// A file is replaced whole or not at all, so runs that share one needn't take turns.
pub fn write_svg(film: Film, shots: [Shot], width: Width, file: Path?) {
  claim never uses files except [io.save_or_print]

  svg = draw_svg(film, shots, width)
  io.save_or_print(file, add => add(svg))
}
