import random
import system { FakeDisk }
import ./long_files { change_input, long_data, old_output }
import ./samples { Sample }

with Fs, Disk, FileInfo, FileControl = FakeDisk.new()

test "a long file that changes is a read error, and the old output is left" {
  line_code = Sample.two_seven.code()
  Fs.files["in"] = samples.framed(line_code, 1024, long_data())
  (input, out) = (Input.new("in"), old_output(each(false, true)))
  var rng = random.new(1), deframer = Deframer.new(line_code, 1024, input.size())
  change_input(edit rng)

  framer = Framer.new(line_code, 1024, input.size())
  leader = Leader.new(framer.framing.marks, 0)
  expect encode(leader, framer, input, out) fails io.Error { reason: :changed, .. }
  expect decode(edit deframer, input, out) fails io.Error { reason: :changed, .. }
  expect io.read("out") == "old".bytes
}
