import file_details
import random
import system { FakeDisk }
import tasks
import ./playback
import ./recording
import ./samples { Sample }

with Fs, Disk, FileInfo, FileControl = FakeDisk.new()

// With the smallest pieces, this is several batches.
fn long_data() -> List<u8> {
  var rng = random.new(1)
  rng.bytes(small_file + 9001)
}

// Saves a long input as "in", and opens it. Returns how to convert it, and what that should give.
fn open_input(is_decoding: Bool) -> (Input, Conversion, List<u8>) {
  (line_code, data) = (Sample.two_seven.code(), long_data())
  cells = recording.encode(line_code, data)
  Fs.files["in"] = if is_decoding { copy cells } else { copy data }
  input = Input.new("in")
  expect input is :open(_, _, _)

  if is_decoding {
    (input, Conversion.decoding(line_code, cells.size, 0), data)
  } else {
    (input, Conversion.encoding(line_code, data.size, 0), cells)
  }
}

// A link is written by the code that pipes are.
fn old_output(is_link: Bool) -> Path {
  Fs.files["out"] = copy "old".bytes
  if not is_link { return "out" }
  file_details.make_symlink("out", "link")
  "link"
}

test "a long file is converted in several batches, as it is in memory" {
  (input, conversion, expected) = open_input(each(false, true))
  expect conversion.pieces() > 2 * batch_size
  expect not convert(conversion, input, old_output(each(false, true))).is_damaged
  expect io.read("out") == expected
}

test "a long file that gets shorter is a read error, and the old output is left whole" {
  (input, conversion, _) = open_input(each(false, true))
  out = old_output(each(false, true))
  names = io.list_names(".")
  io.open_to_write("in").resize(each(0, input.size() / 2, input.size() - 1))

  expect convert(conversion, input, out) fails io.Error { reason: :changed, .. }
  expect io.read("out") == "old".bytes and io.list_names(".") == names
}

test "a long file that grows is a read error too, since it may have been written again" {
  (input, conversion, _) = open_input(each(false, true))
  out = old_output(each(false, true))
  io.open_to_write("in").write_at(input.size(), "more")

  expect convert(conversion, input, out) fails io.Error { reason: :changed, .. }
  expect io.read("out") == "old".bytes
}

test "however and whenever a long file changes, all that's output is from the file that was opened" {
  set_time_limit(120s)
  (input, conversion, expected) = open_input(each(false, true))
  var rng = random.new(each(0..4)), output = List<u8>()
  var batches_left = each(1..conversion.pieces() / batch_size + 5)
  _ = to_stream(conversion, input, batch => {
    output.extend(batch)
    batches_left -= 1
    if batches_left == 0 { change_input(edit rng) }
  }) catch e {
    expect batches_left <= 0 and e.reason is :changed and expected.starts_with(output)
    return
  }

  expect output == expected
}

// Overwrites some of "in", and leaves it as long as it was, or shorter or longer.
fn change_input(edit rng: random.Rng) {
  _ = tasks.sleep(1s)
  file = io.open_to_write("in")
  size = file.size()
  file.write_at(rng.below(size), rng.bytes(rng.between(1, 5000)))
  file.resize(size + each(0, 1, -1) * rng.below(size))
}

test "a disk that fills up partway leaves the old output whole" {
  (input, conversion, expected) = open_input(each(false, true))
  out = old_output(each(false, true))
  names = io.list_names(".")
  Fs.free_bytes = each(expected.size / 2, expected.size - 100)

  expect convert(conversion, input, out) fails io.Error { reason: :full, .. }
  expect io.read("out") == "old".bytes and io.list_names(".") == names
}

test "a read that fails leaves the old output whole" {
  (input, conversion, _) = open_input(each(false, true))
  Disk.read_at.answer_next(:failed(:denied))

  expect convert(conversion, input, old_output(false)) fails io.Error { reason: :denied, .. }
  expect io.read("out") == "old".bytes
}

test "damage in any batch is reported, and all of the output is still written" {
  line_code = Sample.two_seven.code()
  var cells = recording.encode(line_code, long_data())
  cells[each(0, cells.size / 2, cells.size - 1)] = 0xff

  expect convert(Conversion.decoding(line_code, cells.size, 0), :held(cells), "out").is_damaged
  expect io.read("out") == playback.decode(line_code, cells)
}

test "with frames too, a long file that changes is a read error, and the old output is left" {
  line_code = Sample.two_seven.code()
  Fs.files["in"] = samples.framed(line_code, 1024, long_data())
  (input, out) = (Input.new("in"), old_output(each(false, true)))
  var rng = random.new(1), deframer = Deframer.new(line_code, 1024, input.size())
  change_input(edit rng)

  framer = Framer.new(line_code, 1024, input.size())
  leader = Leader.new(framer.framing.marks, 0)
  expect encode_frames(leader, framer, input, out) fails io.Error { reason: :changed, .. }
  expect decode_frames(edit deframer, input, out) fails io.Error { reason: :changed, .. }
  expect io.read("out") == "old".bytes
}
