# Reviews

## 2027-01-07, at 21fab27
One bug, which is in speed. I found no answer that the documents rule out, and no panic.

### Bug: a long list with a range takes minutes if pages are erased or missing
A logger fills each 4 KB page with one record:

    record page
      sync:    marker "PAGE"
      time:    u32le
      samples: i16le[2042] in -400..850
      crc:     u32le
      require crc == crc32(sync..samples)

This Python makes a 128 MB dump of them, with every fourth page erased and no record damaged:

    import struct, zlib
    page = b"PAGE" + struct.pack("<I2042h", 1700000000, *[215] * 2042)
    page += struct.pack("<I", zlib.crc32(page))
    open("dump", "wb").write((page * 3 + b"\xff" * 4096) * 8192)

With `--erased ff:4096` it should take seconds, as the other runs below do, and as README.md's table
of speeds leads one to expect. **It took over three minutes** on four cores. Each of these runs finds
24,576 complete records and no other candidate.

| Run | Time |
|-|-|
| `--erased ff:4096` | **191 s** |
| No options | 0.5 s |
| `--erased ff:4096 --complete-only` | 0.8 s |
| `--erased ff:4096`, without the list's `in -400..850` | 1.2 s |

It's as slow with the pages declared by `--missing`: 25 s for the first 16 MB. Longer records are
worse. With `i16le[16378]` and `--erased ff:32768`, an 8 MB dump of the same pattern took 91 s. With
`i16le[32761]`, a capture of just one whole record, 65,534 bytes, took 20 s with no options at all.

### For the owner to decide
These all follow the written rules, but could hurt a user.

1. **The tail of a burst can be reported as a burst that was never written.** With
   examples/burst.layouts, `a55a08200321032203230324032503260327038bb3` is one burst of the samples
   800 to 807. With `--missing 0+4` it gives a partial burst at 2, with
   `count=3 samples=[801,802,803] crc=804`. That count is half a sample, and the CRC is another sample.
   In 20,000 bursts with 200 erased pages, 5 of the 193 partial bursts were at offsets where none began.
   Should a varying list be enough for `partial needs` when none of the marker survives?
2. **Records inside a payload can beat the record that holds them, though its CRC is right.** I gave
   `outer` the fields `marker "OU"`, `n: u8 in 1..200`, `bytes n` and a checked CRC-16, and `r` the
   fields `marker "RD"` and `u16le`. An intact `outer` that holds `RD12RD34RD56` loses by 33 to 48. It
   shows only as their rival, and its header and CRC are unexplained.
3. **A comma in a number silently changes a range.** `x: u16le in 1,000..2,000` is read as `1`, `0..2`
   and `0`, so a stored 1500 is unexplained. Should it be refused, as a backslash in a marker is?
4. **A page that's mostly declared missing can be erased on the evidence of one byte.** This is the
   open question in NOTES.md. Take `r` above, and the capture `xxxxxRD`, 01, ff, `abcdefg`. With
   `--missing 9+7` the record is complete, with the value 65281. Adding `--erased ff:8` makes it partial
   and loses the value, though no page of the file is all ff.

Two gaps that the owner has already settled behave as NOTES.md says. A cut `v` that begins `01 02 03`
gets past `require v == 1700000000`, and an f32 of 2147483648 fails `== 2147483648`.

### What else I tried
- Layouts: floats at and past their limits, 126-bit arithmetic, terms nested to the limit on tokens, a
  64-bit count, keywords as names, CR LF, `#` and UTF-8 in a marker, and each checksum's known value.
- Options: 25 odd or malformed values of `--erased` and `--missing`.
- Captures: an empty one, 5 GB from a file and from a pipe, a link, a named pipe, a pipe that stalls for
  35 s, a name that isn't UTF-8, the program's own report, and a file that grows, is cut short or is
  replaced during the run. Also output that's full or closed.
- Those 20,000 bursts: every intact one came back. The export was the same with the erased pages
  declared and filled with noise.
- 6,000 rounds of test/compare.py with new seeds, which all agreed with the reference.

## 2027-01-07, at 6537ba7
A second review of the same code, looking where the first didn't. Two more bugs in speed, and one in
memory. I found no panic, and no record or stretch that the documents rule out. But the first case for
the owner, below, loses intact records. The first review's bug is still open.

### Bug: many layouts take minutes if pages are erased
A logger has 100 kinds of record, each of which fills a 512-byte page. This Python makes their layouts
and a 256 MB dump, with every fourth page erased and no record damaged:

    import struct, zlib
    open("layouts", "w").write("".join(
        f"record r{k}\nsync: marker a5 5a\nkind: u8 in {k}\nbody: bytes 505\n"
        "crc: u32le\nrequire crc == crc32(sync..body)\n" for k in range(100)))
    def record(k):
        data = b"\xa5\x5a" + bytes([k]) + b"\x80" * 505
        return data + struct.pack("<I", zlib.crc32(data))
    open("dump", "wb").write(b"".join(record(k) * 3 + b"\xff" * 512 for k in range(100)) * 1310)

With `--erased ff:512` it should take seconds, since the option leaves fewer bytes to search and the
records are the same. **It took six minutes** on four cores. Unlike the first review's bug, this needs
no list and no long record, and `--complete-only` doesn't cure it.

| Run | Time |
|-|-|
| No options | 0.5 s |
| `--erased ff:512` | **370 s** |
| `--erased ff:512 --complete-only` | **100 s** |
| `--erased ff:512`, with just the first 20 layouts | **60 s** |
| `--erased ff:512`, with just the first layout | 3.5 s |

The first three runs each find 393,000 complete records and no other candidate.

### Bug: a long text is slow beside erased pages, as a long list is

    record log
      sync: marker a5 5a c3 3c
      body: text 32760
      crc:  u32le
      require crc == crc32(sync..body)

This makes a 64 MB dump:

    import struct, zlib
    page = bytes.fromhex("a55ac33c") + b"temp=21.5 " * 3276
    page += struct.pack("<I", zlib.crc32(page))
    open("dump", "wb").write((page * 3 + b"\xff" * 32768) * 512)

With `--erased ff:32768` **it took 70 s**. It should take about a second: the same 1,536 records take
0.6 s without the option, 0.3 s with `--complete-only` added, and 0.5 s with `bytes` in place of `text`.
With `text 4088` and 4 KB pages, 64 MB took 10 s.

### Bug, minor: long records take several times the memory that README.md gives
Take `log` above with `body: i16le[16380]`, and the 256 MB dump `page * 8192`. README.md gives the
capture's size, plus about 24 bytes for each candidate and 32 for each record, so about 260 MB. The
peak was **1.0 GB, and 1.5 GB with `--format jsonl`**, with the report discarded. With 4 KB records
the export took 425 MB.

### For the owner to decide
These follow the written rules, but lose records that are intact.

1. **A partial record that was never written can beat a whole one whose CRC is right, on the evidence
   of zeros alone.** Add this to examples/station.layouts:

       record note
         sync:    marker "NOTE"
         id:      bytes 16
         message: text 100
         crc:     u32le
         require crc == crc32(sync..message)

   The capture is one intact reading, `a55a80e14e6801b400d700740e4968`, padded with zeros to 512 bytes.
   With no options, the only record is a partial note at -4, with `message=""` and the reading as its
   `id`. Its marker and CRC are untested, but 100 zeros earn 100 points as text, against the reading's
   57. It also happens after an erased page. In 400 such pages with every fourth one erased,
   `--erased ff:512` lost 100 of the 300 readings this way. `--complete-only` avoids it, but gives up
   the real partial records too. Should a text's padding earn points, or count toward `partial needs`?
2. **An f32 can fail an equation that it meets exactly, even at everyday values.** NOTES.md gives the
   rule, but its only example is 2147483648. Take `marker "ADC"`, `raw: u16le`, `v: f32le` and
   `require v == raw / 4096.0`. An f32 holds that quotient exactly for every `raw` from 0 to 4095, yet
   only 297 of those 4,096 records came back. Likewise, the f32s 0.1, 0.2 and 0.3 fail `t == a + b`.
   A tolerance works, as in `abs(v - raw / 4096.0) < 0.000001`. Should README.md warn of this?
3. **`/` rounds down, where a logger written in C rounds toward zero.** With three `i8` fields and
   `require mean == (a + b) / 2`, the record -5, -2, -3 is unexplained. So only readings below zero are
   lost. NOTES.md has the rule, but README.md doesn't.

### What else I tried
- 105,600 layout files with a few tokens changed at random, of which 9,959 were accepted. None
  panicked, and each export was valid JSON. Also 36 odd spellings of numbers, markers and rules.
- 14,013 made-up layouts and damaged captures, each moved to lie across offset 128 KB or 8 MB, where
  the search divides its work. Only the offsets changed. Records across offset 4 GB are right too.
- Files: `<(…)`, /dev/stdin, a file in /proc, a folder, the two files swapped, 14 odd names, and `..`
  after a link. Standard input that's closed or already partly read.
- Output: a reader that stalls for 330 s, pipes that don't block, stopping and resuming, and one core.
  Each gave the same report. A signal that ends the run never gives exit code 0.
- Speed with only a checksum or a float relationship to go by, with bursts that have no marker, and
  with pages of 1 or 2 bytes. None took over 3 s for 8 MB.
