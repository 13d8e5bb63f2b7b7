#!/usr/bin/env python3
# Damages a large capture of bursts of every length, and checks that the built program returns
# exactly those that survived, each at its own size.
import os, random

from harness import any_burst, example_layouts, export, with_crc16

MEGABYTES = int(os.environ.get("MEGABYTES", 16))
rng = random.Random(1)

memory, expected, holes = bytearray(), [], []
while len(memory) < MEGABYTES << 20:
    samples, body = any_burst(rng)
    burst = bytearray(with_crc16(body))
    start, fate = len(memory), rng.random()
    if fate < 0.05:
        burst[rng.randrange(3, len(burst))] ^= 1 << rng.randrange(8)
    elif fate < 0.055:
        holes.append(f"--missing={start + 2}+1")
        expected.append((start, 3, True, None))
    elif fate < 0.06:
        holes.append(f"--missing={start + 4}+1")
        expected.append((start, len(burst), True, [None] + samples[1:]))
    else:
        expected.append((start, len(burst), False, samples))
    memory += burst

records = (entry for entry in export(example_layouts("burst"), memory, *holes) if entry["kind"] == "record")
found = [(entry["offset"], entry["size"], entry["partial"], entry["fields"]["samples"]) for entry in records]
for record, wanted in zip(found, expected):
    assert record == wanted, f"\n{record}\n{wanted}"
assert len(found) == len(expected)
