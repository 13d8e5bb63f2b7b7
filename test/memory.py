#!/usr/bin/env python3
# Checks that the built program holds little more than its capture, however much it has to report.
# The captures are written a record at a time, since this script's own peak counts as its child's.
from harness import run, with_crc32

failures = []


def check(name, layouts, record, count, limit_megabytes):
    with open("capture", "wb") as file:
        file.writelines(record for _ in range(count))

    for format in ["text", "jsonl"]:
        result = run(layouts, "capture", "--format", format, keeps_report=False)
        assert result.stderr.startswith(f"{count:,} records (0 partial)"), result.stderr
        print(f"{name}, as {format}: {result.peak_megabytes} MB")
        if result.peak_megabytes >= limit_megabytes:
            failures.append(f"{name}, as {format}")


def test_long_records():
    layouts = """
        record log
          sync: marker a5 5a c3 3c
          body: i16le[16380]
          crc: u32le
          require crc == crc32(sync..body)"""
    body = bytes.fromhex("a55ac33c") + b"temp=21.5 " * 3276
    check("256 MB of 32 KB records", layouts, with_crc32(body), 8192, 400)


test_long_records()
assert not failures, f"too much memory: {failures}"
