#!/bin/sh
# Tests the output and exit codes of the built program, $PROGRAM. It runs in an empty folder.
set -eu

# Runs a command, saves what it prints in the files out and err, and checks its exit code.
expect_exit() {
  expected_code=$1
  shift
  code=0
  "$@" > out 2> err || code=$?
  if [ "$code" != "$expected_code" ]; then
    echo "$*: expected exit code $expected_code, but got $code: $(cat err)"
    exit 1
  fi
}

expect_text() {
  grep -qF -- "$2" "$1" || { echo "expected '$2' in $1, but got: $(cat "$1")"; exit 1; }
}

printf 'record beat\nsync: marker "B"\n' > layouts
printf 'xB' > memory
expect_exit 0 "$PROGRAM" layouts memory
expect_text out '0x00000001  beat, 1 byte, score 8'

# README.md's examples.
station=$(dirname "$0")/../examples/station
expect_exit 0 "$PROGRAM" "$station.layouts" "$station.bin"
expect_text out 'site="Ridge" altitude=1204.5'
expect_text err '4 records (1 partial) from 4 candidates, total score 177, 47 of 100 bytes'
sed -n '/^    0x00000000/,/^    4 records/s/^    //p' "$(dirname "$0")/../README.md" > shown
cat out err | diff shown -
expect_exit 0 "$PROGRAM" "$station.layouts" "$station.bin" --missing 0x39+4 --format jsonl
expect_text out '"high":28,"battery":null,"crc":null'

# README.md's warnings about arithmetic, and what it says to write instead.
expect_kept() {
  printf 'record r\nsync: marker "ADC"\n%b\nrequire %s\n' "$fields" "$1" > rule
  expect_exit 0 "$PROGRAM" rule values --complete-only
  grep -q "^$2 record" err || { echo "$1: expected $2 records, but got: $(cat err)"; exit 1; }
}

fields='a: i8\nb: i8\nmean: i8'
printf 'ADC\373\376\375' > values
expect_kept 'mean == (a + b) / 2' 0
expect_kept 'abs(2 * mean - (a + b)) <= 1' 1

fields='raw: u16le\nv: f32le'
python3 -c 'import struct; open("values", "wb").writelines(b"ADC" + struct.pack("<Hf", raw, raw / 4096) for raw in range(4096))'
expect_kept 'v == raw / 4096.0' 297
expect_kept 'abs(v - raw / 4096.0) < 0.000001' 4,096

# One reading in a page of zeros, which a note's text would fit too.
cat "$station.layouts" - > noted <<END
record note
  sync:    marker "NOTE"
  id:      bytes 16
  message: text 100
  crc:     u32le
  require crc == crc32(sync..message)
END
python3 -c 'open("page", "wb").write(bytes.fromhex("a55a80e14e6801b400d700740e4968").ljust(512, b"\0"))'
expect_exit 0 "$PROGRAM" noted page
expect_text out '0x00000000  reading, 15 bytes, score 57'
expect_text err '1 record (0 partial) from 1 candidate,'

expect_exit 2 "$PROGRAM" layouts missing
expect_text err 'no such file or folder'

expect_exit 3 sh -c '"$PROGRAM" layouts memory > /dev/full'
expect_text err 'the report is incomplete'

expect_exit 0 "$PROGRAM" --help
expect_text out usage
expect_text out '--erased BYTE:SIZE'
