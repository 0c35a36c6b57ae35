// What the tests of both kinds of transfer share. They provide the disk.
import file_details
import io
import random
import tasks
import ./input { small_file }

// With the smallest pieces, this is several batches.
pub fn long_data() -> List<u8> {
  var rng = random.new(1)
  rng.bytes(small_file + 9001)
}

// A link is written by the code that pipes are.
pub fn old_output(is_link: Bool) -> Path {
  io.save("out", "old")
  if not is_link { return "out" }
  file_details.make_symlink("out", "link")
  "link"
}

// Overwrites some of "in", and leaves it as long as it was, or shorter or longer.
pub fn change_input(edit rng: random.Rng) {
  _ = tasks.sleep(1s)
  file = io.open_to_write("in")
  size = file.size()
  file.write_at(rng.below(size), rng.bytes(rng.between(1, 5000)))
  file.resize(size + each(0, 1, -1) * rng.below(size))
}
