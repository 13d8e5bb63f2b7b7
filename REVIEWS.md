# Reviews

## 2027-01-07, at 21fab27
One bug, which is in speed. I found no answer that the documents rule out, and no panic.

### Bug: a long list with a range takes minutes if pages are erased or missing
A logger fills each 4 KB page with one record:

    record page
      sync:    marker "PAGE"
      time:    u32le
      samples: i16le[2042] in -400..850
      crc:     u32le
      require crc == crc32(sync..samples)

This Python makes a 128 MB dump of them, with every fourth page erased and no record damaged:

    import struct, zlib
    page = b"PAGE" + struct.pack("<I2042h", 1700000000, *[215] * 2042)
    page += struct.pack("<I", zlib.crc32(page))
    open("dump", "wb").write((page * 3 + b"\xff" * 4096) * 8192)

With `--erased ff:4096` it should take seconds, as the other runs below do, and as README.md's table
of speeds leads one to expect. **It took over three minutes** on four cores. Each of these runs finds
24,576 complete records and no other candidate.

| Run | Time |
|-|-|
| `--erased ff:4096` | **191 s** |
| No options | 0.5 s |
| `--erased ff:4096 --complete-only` | 0.8 s |
| `--erased ff:4096`, without the list's `in -400..850` | 1.2 s |

It's as slow with the pages declared by `--missing`: 25 s for the first 16 MB. Longer records are
worse. With `i16le[16378]` and `--erased ff:32768`, an 8 MB dump of the same pattern took 91 s. With
`i16le[32761]`, a capture of just one whole record, 65,534 bytes, took 20 s with no options at all.

### For the owner to decide
These all follow the written rules, but could hurt a user.

1. **The tail of a burst can be reported as a burst that was never written.** With
   examples/burst.layouts, `a55a08200321032203230324032503260327038bb3` is one burst of the samples
   800 to 807. With `--missing 0+4` it gives a partial burst at 2, with
   `count=3 samples=[801,802,803] crc=804`. That count is half a sample, and the CRC is another sample.
   In 20,000 bursts with 200 erased pages, 5 of the 193 partial bursts were at offsets where none began.
   Should a varying list be enough for `partial needs` when none of the marker survives?
2. **Records inside a payload can beat the record that holds them, though its CRC is right.** I gave
   `outer` the fields `marker "OU"`, `n: u8 in 1..200`, `bytes n` and a checked CRC-16, and `r` the
   fields `marker "RD"` and `u16le`. An intact `outer` that holds `RD12RD34RD56` loses by 33 to 48. It
   shows only as their rival, and its header and CRC are unexplained.
3. **A comma in a number silently changes a range.** `x: u16le in 1,000..2,000` is read as `1`, `0..2`
   and `0`, so a stored 1500 is unexplained. Should it be refused, as a backslash in a marker is?
4. **A page that's mostly declared missing can be erased on the evidence of one byte.** This is the
   open question in NOTES.md. Take `r` above, and the capture `xxxxxRD`, 01, ff, `abcdefg`. With
   `--missing 9+7` the record is complete, with the value 65281. Adding `--erased ff:8` makes it partial
   and loses the value, though no page of the file is all ff.

Two gaps that the owner has already settled behave as NOTES.md says. A cut `v` that begins `01 02 03`
gets past `require v == 1700000000`, and an f32 of 2147483648 fails `== 2147483648`.

### What else I tried
- Layouts: floats at and past their limits, 126-bit arithmetic, terms nested to the limit on tokens, a
  64-bit count, keywords as names, CR LF, `#` and UTF-8 in a marker, and each checksum's known value.
- Options: 25 odd or malformed values of `--erased` and `--missing`.
- Captures: an empty one, 5 GB from a file and from a pipe, a link, a named pipe, a pipe that stalls for
  35 s, a name that isn't UTF-8, the program's own report, and a file that grows, is cut short or is
  replaced during the run. Also output that's full or closed.
- Those 20,000 bursts: every intact one came back. The export was the same with the erased pages
  declared and filled with noise.
- 6,000 rounds of test/compare.py with new seeds, which all agreed with the reference.
