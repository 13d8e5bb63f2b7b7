// Runs the real main on a simulated machine, and tests its files, options and exit codes. The tests
// of what it recovers use the same helpers, and are in command/, by subject.
import codec
import server/scenarios { CommandResult, run_command, start_command, write_file }

fn with_files(layouts: Str, capture: [u8], scene: fn()) {
  scenarios.run(main, autostart: false, () => {
    write_file("log.layouts", layouts)
    write_file("log.bin", capture)
    scene()
  })
}

// Runs the tool, which has to say the same whether the capture is in a file or on standard input.
pub fn salvage(layouts: Str, capture: [u8], options: Str = "") -> CommandResult {
  var result = CommandResult {}
  with_files(layouts, capture, () => {
    result = run_command("log.layouts log.bin {options}")
    expect run_command("log.layouts - {options}", input: capture) == result
  })

  result
}

pub fn expect_report(layouts: Str, capture: [u8], stdout: Str, options: Str = "") {
  result = salvage(layouts, capture, options)
  expect result.exit_code == 0
  expect result.stdout == stdout
}

pub fn expect_export(layouts: Str, capture: [u8], lines: [Text], options: Str = "") {
  expect_report(layouts, capture, lines.join("\n") + "\n", "--format jsonl {options}")
}

fn refusal(message: Str) -> CommandResult {
  CommandResult { exit_code: 2, stderr: "salvage: {message}\n" }
}

pub fn expect_refused(layouts: Str, line: Int, message: Str) {
  expect salvage(layouts, "RD12") == refusal("log.layouts:{line}: {message}")
}

pub const sample_layouts = """
  record reading
    sync: marker a5 5a
    temp: i16le in -400..850
    site: text 2
    prefer temp in 0..300
    partial needs 6

  record beat
    sync: marker "N"
  """

// The end of a reading, erased bytes, two readings with junk between them, and a reading's start.
const sample_capture =
  from_hex("2c015331" + "ffffff" + "a55a9cff4e00" + "0102" + "a55a2c015332" + "a55a07")

pub fn salvage_sample(options: Str = "") -> CommandResult {
  salvage(sample_layouts, sample_capture, options)
}

pub fn from_hex(text: Str) -> List<u8> { codec.from_hex(text) else panic("not hex") }

pub fn padded(bytes: [u8], size: Size, filler: u8 = 0) -> List<u8> {
  var whole = copy bytes
  whole.grow_to(size, filler)
  whole
}

// The numbers from `first` up, each as a u16le.
pub fn counting(first: Int, count: Size) -> List<u8> {
  List.filled_by(count, index => u16(first + index)).flat_map(number => copy number.le_bytes()[..])
}

test "a capture can come from standard input, and can be empty" with scenarios {
  expect salvage(sample_layouts, "0123456789abcdefg").stdout
    == "0x00000000  unexplained, 17 bytes: 30313233343536373839616263646566...\n"
  expect salvage(sample_layouts, "") == CommandResult {
    stderr: "0 records (0 partial) from 0 candidates, total score 0, 0 of 0 bytes unexplained\n",
  }
}

test "a file that can't be used is refused" with scenarios {
  with_files(sample_layouts, sample_capture, () => {
    expect run_command("x log.bin") == refusal("x: no such file or folder")
    expect run_command("log.layouts x") == refusal("x: no such file or folder")
  })
}

test "a missing range has to be well formed, and inside the capture" with scenarios {
  expect salvage_sample("--missing 0+24").stdout == "0x00000000  missing, 24 bytes\n"
  expect salvage_sample("--missing 1+24") == refusal("--missing 1+24: the capture ends at 24")
  expect salvage_sample("--missing 1..4")
    == refusal("--missing 1..4: expected OFFSET+SIZE, such as 0x800+512")
}

test "a missing range that begins in the capture can't end past it" with scenarios {
  expect salvage("record reading\nsync: marker \"RD\"\nvalue: u16le", "RD12", "--missing 2+3")
    == refusal("--missing 2+3: the capture ends at 4")
}

test "--erased has to be a byte and a size from 1" with scenarios {
  value = each("ff:0", "512", "")
  expect salvage_sample("--erased={value}") == refusal(
    "--erased {value}: expected BYTE:SIZE, with two hex digits and a size from 1, such as ff:512"
  )
}

test "the last --erased counts" with scenarios {
  expect salvage_sample("--erased {each("00:1", "bad")} --erased ff:2")
    == salvage_sample("--missing 4+2")
}

test "a reader that goes away ends the tool with 141" with scenarios {
  with_files(sample_layouts, sample_capture, () => {
    process = start_command("log.layouts log.bin")
    process.close_output()
    expect process.wait_for_exit(1m) == 141
  })
}
