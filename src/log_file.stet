// Reads the log as it changes, without reading all of a long one for each new row.
import io
import system

// A log up to this size is read whole whenever it changes.
const default_piece_size = 8 << 20

// An edit that changes a line's length moves all that follows, so it shows in this many last bytes.
const tail_size = 4096

pub type LogFile {
  path: Path,
  piece_size: Size,
  seen: system.Stat? = none,  // How the file stood when it was last read.

  // A file that grew may have been edited too. So each poll compares a piece of it with what was
  // read, until they've gone all the way round since it last changed.
  next_piece: Size = 0,
  bytes_to_compare: Int = 0,
}

pub fn LogFile.new(take path: Path, piece_size: Size = default_piece_size) -> LogFile {
  LogFile { path, piece_size }
}

pub type News = unchanged | more(List<u8>) | whole(List<u8>)

// It's opened by name each time, in case the logger has replaced it.
fn open(path: Path) -> (io.File, system.Stat) {
  file = io.open(path)
  stat = file.stat()
  if stat.kind is :folder { fail file.error(:is_folder) }
  if stat.kind is not :file { fail file.error(:not_file) }
  (file, stat)
}

fn read_range(file: io.File, start: Int, end: Int) -> List<u8> {
  file.read_exact(start, end - start) else fail file.error(:changed)
}

pub fn read_whole(path: Path) -> List<u8> {
  (file, stat) = open(path)
  read_range(file, 0, stat.size)
}

// `known` is what's been taken from the start of the log so far, and `more` is all that follows it.
// After a failure, the next news is the whole log.
pub fn LogFile.news(edit self, known: [u8]) -> News {
  before = @seen.take()
  (file, stat) = open(@path)
  has_grown = before is some(earlier) and earlier.is_same_file(stat) and earlier.size < stat.size
  if has_grown { @bytes_to_compare = stat.size }

  found: News = if before == stat and @check_piece(file, known) {
    :unchanged
  } else if has_grown
      and known.size > @piece_size
      and holds(file, known, max(known.size - tail_size, 0), known.size)
      and @check_piece(file, known) {
    :more(read_range(file, known.size, stat.size))
  } else {
    (@next_piece, @bytes_to_compare) = (0, 0)
    :whole(read_range(file, 0, stat.size))
  }

  @seen = stat
  found
}

fn holds(file: io.File, known: [u8], start: Size, end: Size) -> Bool {
  file.read_exact(start, end - start) is some(bytes) and bytes == known[start..end]
}

// Returns false if the next piece that's due has changed.
fn LogFile.check_piece(edit self, file: io.File, known: [u8]) -> Bool {
  if @bytes_to_compare <= 0 { return true }
  (start, end) = (@next_piece, min(@next_piece + @piece_size, known.size))
  @next_piece = if end < known.size { end } else { 0 }
  @bytes_to_compare -= end - start
  holds(file, known, start, end)
}
