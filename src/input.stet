// What a command reads. A long file is read as it's needed, and anything else is held in memory.
import io
import system
import ./bits

// A file that's no longer than this is read whole. Those in /proc don't know their size.
pub const small_file = 1 << 16

// An open file's size and time are those that it had when it was opened.
pub type Input = held(List<u8>) | open(file: io.File, size: Size, modified: system.FileTime)

// Reads standard input if there's no path. A pipe is read to its end, to learn its size.
pub fn Input.new(path: Path?) -> Input {
  if path is some(name) and is_long_file(name) {
    file = io.open(name)
    stat = file.stat()
    return :open(file, stat.size, stat.modified)
  }

  :held(io.reader_or_stdin(path).read_all())
}

fn is_long_file(path: Path) -> Bool {
  // Whatever is wrong with it will be reported when it's opened.
  stat = io.stat(path) catch _ { none }
  stat is some(found) and found.kind is :file and found.size > small_file
}

pub fn Input.size(self) -> Size {
  match self {
    :held(bytes) => bytes.size
    :open(_, size, _) => size
  }
}

// A file that has grown counts as changed, since its size can't show that it was only added to.
pub fn Input.check_unchanged(self) {
  :open(file, size, modified) = self else return
  now = file.stat()
  if now.size != size or now.modified != modified { fail file.error(:changed) }
}

// Fills `part`, and leaves it to the caller to check that the file is unchanged. It never waits.
// `File.read_at` may, and `read_exact` makes and clears a new list, so this goes below them.
pub fn Input.fetch(self, start: Size, edit part: [u8]) {
  claim if self is :held(bytes) { appears_at(bytes, part, start) }

  match self {
    :held(bytes) => part.copy_from(bytes[start..][..part.size])
    :open(file, _, _) => match Disk.read_at(file.handle, start, edit part) {
      :ok(count) => if count < part.size { fail file.error(:changed) }
      :failed(reason) => fail file.error(reason)
    }
  }
}

// Fills `part`, or fails if the input has changed.
pub fn Input.read(self, start: Size, edit part: [u8]) {
  @fetch(start, edit part)
  @check_unchanged()
}

// How many bytes `each_chunk` reads at a time.
const chunk_size = 1 << 20

// Passes on each chunk, and whether it's the final one, for as long as `visit` returns true.
pub fn Input.each_chunk(self, visit: fn([u8], Bool) -> Bool fails io.Error) {
  var chunk = List<u8>()
  for start in 0..@size() by chunk_size {
    bits.resize(edit chunk, min(chunk_size, @size() - start))
    @read(start, edit chunk)
    if not visit(chunk, start + chunk.size == @size()) { return }
  }
}
