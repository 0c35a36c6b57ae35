import random
import system { FakeDisk }
import ./long_files { change_input, long_data, old_output }
import ./playback
import ./recording
import ./samples { Sample }

with Fs, Disk, FileInfo, FileControl = FakeDisk.new()

// Saves a long input as "in", and opens it. Returns how to convert it, and what that should give.
fn open_input(is_decoding: Bool) -> (Input, Conversion, List<u8>) {
  (line_code, data) = (Sample.two_seven.code(), long_data())
  cells = recording.encode(line_code, data)
  Fs.files["in"] = if is_decoding { copy cells } else { copy data }
  input = Input.new("in")
  expect input is :open(_, _, _)

  if is_decoding {
    (input, Conversion.decoding(line_code, cells.size, 0), data)
  } else {
    (input, Conversion.encoding(line_code, data.size, 0), cells)
  }
}

test "a long file is converted in several batches, as it is in memory" {
  (input, conversion, expected) = open_input(each(false, true))
  expect conversion.pieces() > 2 * batch_size
  expect not convert(conversion, input, old_output(each(false, true))).is_damaged
  expect io.read("out") == expected
}

test "a long file that gets shorter is a read error, and the old output is left whole" {
  (input, conversion, _) = open_input(each(false, true))
  out = old_output(each(false, true))
  names = io.list_names(".")
  io.open_to_write("in").resize(each(0, input.size() / 2, input.size() - 1))

  expect convert(conversion, input, out) fails io.Error { reason: :changed, .. }
  expect io.read("out") == "old".bytes and io.list_names(".") == names
}

test "a long file that grows is a read error too, since it may have been written again" {
  (input, conversion, _) = open_input(each(false, true))
  out = old_output(each(false, true))
  io.open_to_write("in").write_at(input.size(), "more")

  expect convert(conversion, input, out) fails io.Error { reason: :changed, .. }
  expect io.read("out") == "old".bytes
}

test "however and whenever a long file changes, all that's output is from the file that was opened" {
  set_time_limit(120s)
  (input, conversion, expected) = open_input(each(false, true))
  var rng = random.new(each(0..4)), output = List<u8>()
  var batches_left = each(1..conversion.pieces() / batch_size + 5)
  _ = to_stream(conversion, input, batch => {
    output.extend(batch)
    batches_left -= 1
    if batches_left == 0 { change_input(edit rng) }
  }) catch e {
    expect batches_left <= 0 and e.reason is :changed and expected.starts_with(output)
    return
  }

  expect output == expected
}

test "a disk that fills up partway leaves the old output whole" {
  (input, conversion, expected) = open_input(each(false, true))
  out = old_output(each(false, true))
  names = io.list_names(".")
  Fs.free_bytes = each(expected.size / 2, expected.size - 100)

  expect convert(conversion, input, out) fails io.Error { reason: :full, .. }
  expect io.read("out") == "old".bytes and io.list_names(".") == names
}

test "a read that fails leaves the old output whole" {
  (input, conversion, _) = open_input(each(false, true))
  Disk.read_at.answer_next(:failed(:denied))

  expect convert(conversion, input, old_output(false)) fails io.Error { reason: :denied, .. }
  expect io.read("out") == "old".bytes
}

test "damage in any batch is reported, and all of the output is still written" {
  line_code = Sample.two_seven.code()
  var cells = recording.encode(line_code, long_data())
  cells[each(0, cells.size / 2, cells.size - 1)] = 0xff

  expect convert(Conversion.decoding(line_code, cells.size, 0), :held(cells), "out").is_damaged
  expect io.read("out") == playback.decode(line_code, cells)
}
