import sim
import ./plain { any_data, any_setup }
import ./samples { Sample }
import ./wire { Wire }

const perfect = Setup { steel: Wire { blur: 0.0, noise: 0.0, drift: 0.0 }, density: 20.0, flips: 0 }

fn Trial.carry(self, line_code: Code, size: FrameSize, data: [u8], edit rng: Rng) -> Outcomes {
  @both(line_code, size, edit rng, (at, edit part) => part.copy_from(data[at..][..part.size]))
}

test "small pieces give what decoding the whole recording does" (sample: Sample, seed: Int) {
  set_time_limit(120s)
  (line_code, size) = (sample.code(), sim.one_of([16, 100, 1024]))
  var rng = random.new(seed)
  (data, setup, slips) = (any_data(edit rng), any_setup(), sim.one_of([0, 1, 5, 3000]))
  trial = Trial { setup, slips, data_size: data.size, piece_cells: Sim.below(3000) }
  var plain_rng = copy rng
  Outcomes { coded, uncoded, .. } = trial.carry(line_code, size, data, edit rng)
  expect coded == plain.framed(line_code, size, data, setup, edit plain_rng, slips)
  expect uncoded == plain.uncoded(data, setup, edit plain_rng, slips)
}

test "a slip spoils one frame, outside any window, and misreads no cell" (
  sample: Sample,
  seed: Int,
) {
  var rng = random.new(seed)
  data = rng.bytes(2000)
  trial = Trial { setup: perfect, slips: 1, data_size: data.size }
  Outcomes { coded, uncoded, .. } = trial.carry(sample.code(), 100, data, edit rng)
  expect coded.damaged_frames is some(count)
    and count <= 1
    and coded.tally.wrong_bytes <= 100 * count
  for side in [coded, uncoded] {
    expect side.tally.misread_cells == 0 and side.tally.unexplained_bits == side.tally.wrong_bits
  }
}

test "if no mark survives, every byte is missing" {
  var rng = random.new(1)
  setup = Setup { ..perfect, steel: Wire { ..perfect.steel, blur: 5000.0 } }
  trial = Trial { setup, slips: 0, data_size: 40 }
  Outcomes { coded, .. } = trial.carry(Sample.mfm.code(), 16, List.filled(40, u8(0xff)), edit rng)
  expect coded.tally.wrong_bits == 320
    and coded.tally.wrong_bytes == 40
    and coded.damaged_frames == 3
}
