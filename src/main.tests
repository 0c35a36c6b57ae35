// These tests run the real main on a simulated machine.
import codec
import server/scenarios { CommandResult, read_file, read_file_bytes, run_command, write_file }

fn with_tool(scene: fn()) { scenarios.run(main, autostart: false, scene) }

// Tables that earlier versions saved.
const saved_codes = embed "golden/"

const letter = "Dear Sirs, the spools of wire came today, and two were tangled.\nYours truly.\n"

fn with_saved_codes(scene: fn()) {
  with_tool(() => {
    for (name, tables) in saved_codes { write_file(name, tables) }
    write_file("letter", letter)
    scene()
  })
}

// What `seq 50000` prints.
fn numbers() -> Text { List.filled_by(50_000, n => "{n + 1}\n").join("") }

// Saves its tables as the file "mfm".
fn compile_mfm() {
  expect run_command("compile -d 1 -k 3 -r 1/2 -o mfm").exit_code == 0
}

// Records the data as the file "wire".
fn record(data: [u8], options: Str) {
  write_file("in", data)
  expect run_command("encode {options} in -o wire") == CommandResult {}
}

fn read_wire() -> List<u8> { read_file_bytes("wire") else panic("it was saved") }

fn wipe(count: Size, at: Size, filler: u8 = 0) {
  var cells = read_wire()
  cells[at..][..count].fill(filler)
  write_file("wire", cells)
}

fn take_out(count: Size, at: Size) {
  var cells = read_wire()
  cells.remove_range(at, at + count)
  write_file("wire", cells)
}

// Recordings that the owner sent, in hex.
const damaged_recordings = embed "damaged/"

fn write_damaged(name: Str) {
  (_, hex) = damaged_recordings.first_where(file => file.0 == name) else panic("it's embedded")
  write_file("wire", codec.from_hex(hex.replace("\n", "")) else panic("it's hex"))
}

fn expect_whole(data: Str, frame_size: Size) {
  expect run_command("decode rll.json wire --frame {frame_size}") == CommandResult { stdout: data }
}

// Expects the data back from "wire", but for one stretch of it that's reported.
fn expect_damage(data: [u8], frame_size: Size, first: Size, last: Size) {
  expect run_command("decode rll.json wire --frame {frame_size} -o heard")
    == CommandResult { exit_code: 3, stderr: "linecode: damaged: bytes {first} to {last}\n" }
  heard = read_file_bytes("heard") else panic("it was saved")
  expect heard.size == data.size
  expect heard[..first] == data[..first] and heard[last + 1..] == data[last + 1..]
}

fn refused(message: Str) -> CommandResult {
  CommandResult { exit_code: 1, stderr: "linecode: {message}\n" }
}

fn no_mark() -> CommandResult {
  refused("no sync mark was found. Was it recorded with --frame, and this code?")
}

test "a rate above capacity is refused with the capacity" with scenarios {
  with_tool(() => {
    expect run_command("compile -d 2 -k 7 -r 2/3") == refused(
      "rate 2/3 = 0.666667 is above capacity: no code with the limits (2,7) can carry more than 0.517370 data bits in a cell"
    )
    expect run_command("compile -d 3 -k 3 -r 1/9")
      == refused("rate 1/9 is above capacity: runs of only one length carry no data")
    for rate in ["1/1", "3/2", "9223372036854775807/1"] {
      expect run_command("compile -d 0 -k 255 -r {rate}").stderr.contains("above capacity")
    }
  })
}

test "a construction that's too large is refused with its limit" with scenarios {
  with_tool(() => {
    expect run_command("compile -d 0 -k 256 -r 1/2")
      == refused("too large: the longest run can be at most 255")
    expect run_command("compile -d 0 -k 3 -r 1/25")
      == refused("too large: a codeword can have at most 24 bits")
    expect run_command("compile -d 0 -k 255 -r 99999999999999999/100000000000000000")
      == refused("too large: a codeword can have at most 24 bits")
    expect run_command("compile -d 5 -k 10 -r 6/19") == refused(
      "too large: the construction needs more than 256 states. A rate further from capacity needs less"
    )
    expect run_command("compile -d 0 -k 9 -r 21/24") == refused(
      "too large: the construction needs more than 1,048,576 edges. Shorter words need fewer"
    )
    expect run_command("compile -d 1 -k 3 -r 1/2 --max-states 1") == refused(
      "too large: no code was found within 1 state and a window of 32 words. The best that was found has 2 states and a window of 1 word"
    )
  })
}

test "a wrong command line exits with 2" with scenarios {
  with_tool(() => {
    for options in [
      "-d 3 -k 2 -r 1/2", "-d -1 -k 2 -r 1/2", "-d 1 -k 3 -r 0/2", "-d 1 -k 3 -r 1/0",
      "-d 1 -k 3 -r 0.5",
    ] {
      expect run_command("compile {options}").exit_code == 2
    }
  })
}

test "a code is reported, saved and shown" with scenarios {
  summary = """
    limits      (1,3), so reversals are 2 to 4 cells apart
    capacity    0.551463 data bits in a cell
    rate        1/2 = 0.500000
    efficiency  90.67% of capacity
    states      2
    window      1 word, 2 cells (memory 0, lookahead 0)
    one flip    spoils at most 1 data bit
    tables      4 encoder edges, 3 decoder entries

    """
  edges = """
    data  state 0  state 1
    0     01 > 0   01 > 0
    1     00 > 1   10 > 1

    """
  with_tool(() => {
    expect run_command("compile -d 1 -k 3 -r 1/2 -o mfm") == CommandResult { stdout: summary }
    expect run_command("show mfm") == CommandResult { stdout: "{summary}\n{edges}" }
  })
}

test "a refusal leaves the saved code alone" with scenarios {
  with_tool(() => {
    write_file("code", "old")
    expect run_command("compile -d 1 -k 3 -r 2/3 -o code").exit_code == 1
    expect read_file("code") == "old"
  })
}

test "a code that's missing, cut short or edited isn't used" with scenarios {
  with_tool(() => {
    expect run_command("show mfm")
      == CommandResult { exit_code: 2, stderr: "linecode: \"mfm\": no such file or folder\n" }
    compile_mfm()
    saved = read_file("mfm") else panic("it was saved")
    write_file("short", saved[..40])
    expect run_command("show short").stderr.starts_with("linecode: short isn't a code's tables: ")
    write_file("edited", saved.replace(`"longest":3`, `"longest":2`))
    expect run_command("show edited")
      == refused("edited is damaged: the encoder can't be shown to keep its limits")
  })
}

test "MFM encodes a byte as worked by hand, and never over an input" with scenarios {
  with_tool(() => {
    compile_mfm()
    record("A", "mfm")
    expect read_wire() == [0b01_00_01_01, 0b01_01_01_00]
    expect run_command("encode mfm in -o in") == refused("the output would overwrite in")
    expect run_command("encode mfm -o mfm", input: "A") == refused("the output would overwrite mfm")
  })
}

test "a recording is decoded, with a warning if it's damaged" with scenarios {
  with_tool(() => {
    compile_mfm()
    expect run_command("encode mfm -o wire", input: "Dear Sir") == CommandResult {}
    expect run_command("decode mfm wire") == CommandResult { stdout: "Dear Sir" }

    var cells = read_wire()
    cells[1] ^= 2  // This turns the codeword 01 into 11, which MFM never records.
    write_file("wire", cells)
    expect run_command("decode mfm wire") == CommandResult {
      exit_code: 3,
      stdout: "Eear Sir",
      stderr: "linecode: the recording is damaged, so some of the output may be wrong\n",
    }

    take_out(1, 15)
    expect run_command("decode mfm wire")
      == refused("this code makes no recording of 15 bytes. Was it cut short?")
  })
}

test "a recording that's damaged throughout still gives all of its bytes" with scenarios {
  with_saved_codes(() => {
    expect run_command("decode mfm.json", input: "ETEPET") == CommandResult {
      exit_code: 3,
      stdout: "ACA",
      stderr: "linecode: the recording is damaged, so some of the output may be wrong\n",
    }
  })
}

test "a letter, or nothing at all, comes back from its frames" with scenarios {
  with_saved_codes(() => {
    record(letter, "rll.json --frame 16")
    expect_whole(letter, 16)
    expect run_command("encode mfm.json --frame 65536 -o empty.wire") == CommandResult {}
    expect run_command("decode mfm.json empty.wire --frame 65536") == CommandResult {}
  })
}

test "a file with no mark is refused, and nothing is written" with scenarios {
  with_saved_codes(() => {
    for input in ["", "U".repeat(200)] {
      expect run_command("decode mfm.json --frame 16", input: input) == no_mark()
      expect run_command("decode mfm.json --frame 16 -o letter", input: input) == no_mark()
      expect read_file("letter") == letter
    }
  })
}

test "a frame size that's out of range exits with 2" with scenarios {
  (command, size) = (each("encode", "decode", "simulate"), each(15, 65537))
  with_saved_codes(() => {
    done = run_command("{command} mfm.json --frame {size}", input: "memo")
    expect done.exit_code == 2 and done.stdout == "" and done.stderr.contains("frame")
  })
}

test "a leader has exactly its bytes, and the recording follows it unchanged" with scenarios {
  size = each(0, 1, 5000)
  with_saved_codes(() => {
    record(letter, "rll.json --frame 16")
    bare = read_wire()
    record(letter, "rll.json --frame 16 --leader {size}")
    take_out(size, 0)
    expect read_wire() == bare
  })
}

test "a memo, or nothing at all, comes back from behind a leader" with scenarios {
  set_time_limit(120s)
  memo = "Memo: thread the spool, wait for the hum, and only then begin to speak.\n"
  with_saved_codes(() => {
    record(memo, "rll.json --frame 16 --leader 5000")
    expect_whole(memo, 16)
    expect run_command("encode mfm.json --frame 1024 --leader 1000000 -o empty.wire")
      == CommandResult {}
    expect run_command("decode mfm.json empty.wire --frame 1024") == CommandResult {}
  })
}

test "a file with nothing but leader has no mark" with scenarios {
  with_saved_codes(() => {
    record("", "rll.json --frame 16 --leader 5000")
    cells = read_wire()
    for (start, end) in [(0, 5000), (1000, 5000), (4999, 5000), (0, 777)] {
      write_file("idle", cells[start..end])
      expect run_command("decode rll.json idle --frame 16") == no_mark()
    }
  })
}

test "a leader that's out of range or has no frames exits with 2, unless it's 0" with scenarios {
  with_saved_codes(() => {
    for (options, word) in [
      ("--frame 16 --leader 1000001", "leader"),
      ("--frame 16 --leader -1", "leader"),
      ("--frame 16 --leader 1.5", "leader"),
      ("--leader 1", "frame"),
    ] {
      done = run_command("encode mfm.json {options}", input: "memo")
      expect done.exit_code == 2 and done.stdout == "" and done.stderr.contains(word)
    }

    expect run_command("encode mfm.json --leader 0", input: "\0\0\0")
      == CommandResult { stdout: "UUUUUU" }
  })
}

test "only encode takes --leader" with scenarios {
  command = each("decode", "simulate")
  with_saved_codes(() => {
    done = run_command("{command} rll.json --frame 16 --leader 5000")
    expect done.exit_code == 2 and done.stdout == "" and done.stderr.contains("leader")
  })
}

test "each stretch of damaged frames gets a line, and so does a wrong end" with scenarios {
  with_saved_codes(() => {
    record(letter, "mfm.json --frame 16")

    // A mark has 45 bytes and a frame 40. This makes the first byte of each of three frames a zero.
    for frame in [0, 1, 3] { wipe(2, 85 * frame + 45, filler: 0x55) }
    cells = read_wire()
    heard = "\0{letter[1..16]}\0{letter[17..48]}\0{letter[49..]}"
    damage = "linecode: damaged: bytes 0 to 31\nlinecode: damaged: bytes 48 to 63\n"
    for (file, ending) in [
      (copy cells, ""),
      (copy cells[..cells.size - 1], "linecode: the recording is cut short\n"),
      (cells + [0], "linecode: the recording has 1 byte past its end\n"),
    ] {
      write_file("damaged", file)
      expect run_command("decode mfm.json damaged --frame 16")
        == CommandResult { exit_code: 3, stdout: heard, stderr: damage + ending }
    }
  })
}

test "a dropout over the last mark's first size costs nothing" with scenarios {
  with_saved_codes(() => {
    write_damaged("last_mark.hex")
    expect run_command("decode gcr.json wire --frame 16")
      == CommandResult { stdout: "Pay the sum of 75" }

    for (options, size, count, at) in [
      ("gcr.json --frame 1024", 1025, 8, 1343),
      ("rll.json --frame 65536", 60_000, 20, 22),
    ] {
      data = copy numbers()[..size]
      record(data, options)
      wipe(count, at)
      expect run_command("decode {options} wire") == CommandResult { stdout: data }
    }
  })
}

test "a knot in the wire costs only the frames that it touched" with scenarios {
  with_saved_codes(() => {
    write_damaged("knot.hex")
    memo = "The wire broke on Monday, and was knotted. Nothing after the knot was harmed at all.\n"
    expect_damage(memo, 16, 32, 63)

    for count in [700, 800] {
      record(numbers(), "rll.json --frame 1024")
      take_out(count, 10_000)
      expect_damage(numbers(), 1024, 6144, 7167)
    }
  })
}

test "damage to the leader alone costs nothing" with scenarios {
  with_saved_codes(() => {
    write_damaged("leader.hex")
    expect_whole(
      "A dropout in the leader carries off no data, so all of this memo comes back, with nothing before it, and with no message.\nYours truly.\n",
      64,
    )

    record(numbers(), "rll.json --frame 512 --leader 5000")
    wipe(800, 4200)
    expect_whole(numbers(), 512)

    record(numbers(), "rll.json --frame 1024 --leader 5000")
    take_out(3, 4990)
    expect_whole(numbers(), 1024)
  })
}

test "a dropout over the first mark costs nothing, after a leader" with scenarios {
  set_time_limit(120s)
  with_saved_codes(() => {
    write_damaged("first_mark.hex")
    expect_whole("The leader ended in a dropout, which took the first mark too.\n", 16)

    for (frame_size, leader_size, count, at) in [
      (1024, 5000, 47, 4998),
      (32_768, 1_000_000, 45, 1_000_000),
    ] {
      record(numbers(), "rll.json --frame {frame_size} --leader {leader_size}")
      wipe(count, at)
      expect_whole(numbers(), frame_size)
    }
  })
}

test "a first frame that imitates a leader comes back, though its mark is wiped" with scenarios {
  pattern = codec.from_hex("3d03d03b550eb43b4ed40f50f550") else panic("it's hex")
  data = List.filled_by(3000, at => pattern[at % pattern.size])
  with_saved_codes(() => {
    record(data, "rll.json --frame 1024")
    wipe(45, 0)
    expect run_command("decode rll.json wire --frame 1024 -o heard") == CommandResult {}
    expect read_file_bytes("heard") == data
  })
}

test "a memo comes back whole with stray bytes after it, or from inside a false start"
    with scenarios {
  (name, frame_size, memo, fault) = each(
    ("past_end.hex", 16, "Three stray bytes follow this memo.\n", "has 3 bytes past its end"),
    ("false_start.hex", 400, "Second take.\n", "is cut short"),
  )
  with_saved_codes(() => {
    write_damaged(name)
    expect run_command("decode rll.json wire --frame {frame_size}")
      == CommandResult { exit_code: 3, stdout: memo, stderr: "linecode: the recording {fault}\n" }
  })
}

test "a simulation reports how much of capacity came through" with scenarios {
  with_tool(() => {
    compile_mfm()
    write_file("in", "Dear Sir")
    expect run_command("simulate mfm --input in --density 10 --noise 0").stdout.ends_with("""
      dictation   8 bytes, 0 min 0 s, on 0.0 m of wire

                                  coded        uncoded
      cells                         128             64
      cell length (um)            50.00         100.00
      runs recorded              1 to 3         0 to 6
      cells misread                   0              0
      data bits wrong                 0              0
        outside a window              0              0
      bytes spoiled                   0              0
      capacity delivered         90.67%        100.00%

      """)
    for options in [
      "--bytes 0 --flips 3",
      "--bytes 9 --density 1e-320",
      "--bytes 9 --density 1e308 --drift 1e308",
    ] {
      expect run_command("simulate mfm {options}").exit_code == 0
    }

    for options in ["--density 0", "--blur -1", "--noise nan", "--bytes -1"] {
      expect run_command("simulate mfm {options}").exit_code == 2
    }
  })
}

test "a simulation with frames counts their marks and checks, and slips need frames"
    with scenarios {
  with_saved_codes(() => {
    done = run_command("simulate mfm.json --bytes 1000 --slips 1")
    expect done.exit_code == 2 and done.stdout == "" and done.stderr.contains("frame")
    expect run_command("simulate mfm.json --bytes 1000 --slips 0")
      == run_command("simulate mfm.json --bytes 1000")
    expect run_command("simulate mfm.json --bytes 0 --frame 16 --flips 3 --slips 3").exit_code == 0

    record(letter, "mfm.json --frame 16")
    expect read_wire().size == 4088 / 8
    expect run_command("simulate mfm.json --input letter --density 10 --noise 0 --frame 16").stdout
      .ends_with("""
        dictation   77 bytes, 0 min 0 s, on 0.2 m of wire

                                    coded        uncoded
        cells                       4,088            616
        cell length (um)            50.00         100.00
        runs recorded              1 to 3         0 to 6
        cells misread                   0              0
        data bits wrong                 0              0
          outside a window              0              0
        bytes spoiled                   0              0
        frames damaged                  0              -
        capacity delivered         27.32%        100.00%

        """)
  })
}

test "a memo crosses a perfect wire in the smallest frames" with scenarios {
  with_saved_codes(() => {
    write_file("memo", "Please order six more spools of wire.\n")
    done = run_command("simulate mfm.json --input memo --frame 16 --density 10 --noise 0 --drift 0")
    expect done.exit_code == 0 and done.stdout.ends_with("""
      dictation   38 bytes, 0 min 0 s, on 0.1 m of wire

                                  coded        uncoded
      cells                       2,616            304
      cell length (um)            50.00         100.00
      runs recorded              1 to 3         0 to 6
      cells misread                   0              0
      data bits wrong                 0              0
        outside a window              0              0
      bytes spoiled                   0              0
      frames damaged                  0              -
      capacity delivered         21.07%        100.00%

      """)
  })
}

test "a kill, a power loss or a failing disk leaves the old output or all of the new"
    with scenarios {
  set_time_limit(120s)
  command = each(
    "compile -d 0 -k 2 -r 4/5",
    "encode mfm in",
    "decode mfm wire",
    "encode mfm in --frame 1024",
    "decode mfm framed --frame 1024",
  )
  with_tool(() => {
    compile_mfm()
    record("Dear Sir, ".repeat(7000), "mfm")
    expect run_command("encode mfm in --frame 1024 -o framed") == CommandResult {}
    write_file("out", "old")
    scenarios.check_all_or_nothing("{command} -o out")
  })
}
