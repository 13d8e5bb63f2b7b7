#!/usr/bin/env python3
# Runs the built program at the limits that README.md and NOTES.md give, and on a capture of very many holes.
import random, zlib

from harness import export, run, with_crc32


def outline(entries):
    return [(entry.get("layout", entry["kind"]), entry["offset"], entry["size"]) for entry in entries]


def test_most_layouts():
    layouts = "".join(f"record r{index}\nm: marker ee {index:04x} dd\n" for index in range(65_536))
    indexes = [65_535, 0, 255, 256, 32_768]
    capture = b"".join(bytes.fromhex(f"ee{index:04x}dd") for index in indexes)
    assert outline(export(layouts, capture)) == [(f"r{index}", 4 * at, 4) for at, index in enumerate(indexes)]

    refused = run(layouts + "record extra\nm: marker 00\n", capture, exit_code=2)
    assert "more than 65536 layouts" in refused.stderr


# One is whole, one has a wrong byte just before its checksum, and the last is cut by the end.
def test_longest_record():
    size, rng = 65_535, random.Random(1)
    layouts = f"""
        record long
          sync: marker a5 5a c3 3c 96
          body: bytes {size - 9}
          crc: u32le
          require crc == crc32(sync..body) score 4294967255"""
    body = bytes.fromhex("a55ac33c96") + rng.randbytes(size - 9)
    record = with_crc32(body)
    damaged = record[:-5] + bytes([record[-5] ^ 1]) + record[-4:]
    whole, gap, cut = export(layouts, record + damaged + record[:20])
    assert outline([whole, gap, cut]) == [("long", 0, size), ("unexplained", size, size), ("long", 2 * size, size)]
    assert (whole["partial"], whole["score"], whole["bytes"]) == (False, 4_294_967_295, record.hex())
    assert whole["fields"] == {"sync": "a55ac33c96", "body": body[5:].hex(), "crc": zlib.crc32(body)}
    assert (cut["partial"], cut["score"], cut["bytes"]) == (True, 40, record[:20].hex() + "??" * (size - 20))


# The first has the most items that fit, the second has one more, and the last is cut by the end.
def test_longest_varying_record():
    layouts = """
        record long
          sync: marker a5 5a c3
          count: u32le
          items: u8[count] in 0..127
          crc: u32le
          require crc == crc32(sync..items)"""

    def record(count):
        body = bytes.fromhex("a55ac3") + count.to_bytes(4, "little") + bytes(at % 128 for at in range(count))
        return with_crc32(body)

    most = 65_535 - 11
    whole, gap, cut = export(layouts, record(most) + record(most + 1) + record(most)[:10])
    assert outline([whole, gap, cut]) == [("long", 0, 65_535), ("unexplained", 65_535, 65_536), ("long", 131_071, 65_535)]
    assert (whole["score"], whole["fields"]["items"]) == (24 + most + 32, [at % 128 for at in range(most)])
    assert (cut["score"], cut["fields"]["items"]) == (24, [0, 1, 2] + [None] * (most - 3))


# Empty fields take no room, so a record can have more fields than bytes.
def test_many_varying_fields():
    fields = "".join(f"f{index}: text n\n" for index in range(70_000))
    whole, gap = export(f"record r\nsync: marker a5\nn: u8\n{fields}end: marker 5a", b"\xa5\x00\x5a\xa5\x01a")
    assert outline([whole, gap]) == [("r", 0, 3), ("unexplained", 3, 3)]
    assert whole["score"] == 16 and list(whole["fields"].values()) == ["a5", 0] + [""] * 70_000 + ["5a"]


# Only the last of a thousand rules tells the two records apart.
def test_many_rules():
    fields = "".join(f"f{index}: u8 in {index % 251}\n" for index in range(1000))
    record = bytes(index % 251 for index in range(1000))
    layouts = f"record wide\n{fields}sum: u8\nrequire sum == sum8(f0..f999)"
    capture = record + bytes([sum(record) % 256]) + record + bytes([(sum(record) + 1) % 256])
    entries = export(layouts, capture, "--complete-only")
    assert outline(entries) == [("wide", 0, 1001), ("unexplained", 1001, 1001)]
    assert len(entries[0]["fields"]) == len(entries[0]["reasons"]) == 1001


def test_many_holes():
    count = 10_000
    holes = [f"--missing={4 * index + 2}+2" for index in reversed(range(count))]
    entries = export("record r\nsync: marker a5 5a\nvalue: u8", b"\xa5\x5a\x01\x02" * count, *holes)
    assert outline(entries) == [part for at in range(0, 4 * count, 4) for part in [("r", at, 3), ("missing", at + 3, 1)]]
    assert all(entry["partial"] and entry["fields"]["value"] is None for entry in entries[::2])


test_most_layouts()
test_longest_record()
test_longest_varying_record()
test_many_varying_fields()
test_many_rules()
test_many_holes()
