import random
import ./recording
import ./samples { Sample }

test "an undamaged recording is retraced to its data" {
  sample = each(Sample.all)
  line_code = sample.code()
  retracer = Retracer.new(line_code) else {
    expect sample.word_bits > 8
    return
  }

  var rng = random.new(1)
  data = rng.bytes(5000) + List.filled(300, u8(0)) + rng.bytes(50)
  var retraced = List.filled(data.size - 4, u8(9))
  retracer.run(recording.encode(line_code, data), edit retraced)
  expect retraced == data[..retraced.size]
}
