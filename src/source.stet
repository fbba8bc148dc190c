// Reads the table's bytes, and tells whether a path leads back to the table.
import io

pub type Source {
  pub readonly path: Path?,  // none for standard input
  pub readonly redirected: io.Stat?,  // the file behind standard input, as after `< t.csv`
  opened: io.File?,  // that same file, which has to be read in standard input's place
}

pub fn open(path: Path?) -> Source {
  opened = if path is none { io.open_stdin() } else { none }
  redirected: io.Stat? = if opened is some(file) { file.stat() } else { none }
  Source { path, redirected, opened }
}

pub fn Source.read_all(self) -> List<u8> {
  if @path is some(path) { return io.reader(path).read_all() }
  if @opened is some(file) { file.read_all() } else { io.read_stdin() }
}

// Whether an output is the table's own file, even one that was redirected to standard input.
pub fn is_source(table_path: Path?, redirected: io.Stat?, out: Path?) -> Bool {
  target = out else return false
  if table_path is some(path) { return io.is_same_file(path, target) }
  redirected is some(file) and io.stat(target) is some(existing) and existing.is_same_file(file)
}

// A pipe doesn't say which file fed it, so all that can give that file away is what's in it.
pub fn holds_table(out: Path?, bytes: [u8]) -> Bool {
  target = out else return false
  existing = io.stat(target) else return false
  existing.kind == :file and existing.size == bytes.size and io.read(target) == bytes
}
