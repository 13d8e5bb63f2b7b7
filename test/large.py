#!/usr/bin/env python3
# Damages a large capture whose records are known, and checks that the built program returns exactly
# those that survived. The records and their CRCs are made by Python's own libraries.
import os, random, struct

from harness import example_layouts, export, with_crc16

MEGABYTES = int(os.environ.get("MEGABYTES", 64))
rng = random.Random(1)


def reading(clock):
    low = rng.randint(-400, 800)
    values = (clock, rng.choice([1, 2, 3, 4, 9]), low, low + rng.randint(0, 50), rng.randint(2900, 4200))
    return values, with_crc16(b"\xa5\x5a" + struct.pack("<IBhhH", *values))


memory, survivors, holes, cut = bytearray(), [], [], []
while len(memory) < MEGABYTES << 20:
    memory += rng.randbytes(rng.randrange(100_000))
    memory += rng.choice([b"\xff", b"\0"]) * rng.randrange(50_000)
    for _ in range(rng.randrange(400)):
        values, record = reading(1_700_000_000 + len(memory) // 16)
        record, fate = bytearray(record), rng.random()
        if fate < 0.05:
            record[rng.randrange(15)] ^= 1 << rng.randrange(8)
        elif fate < 0.051:
            holes += ["--missing", f"{len(memory) + 11}+4"]
            cut.append((len(memory), values[:4] + (None,)))
        else:
            survivors.append((len(memory), values))
        memory += record

values, record = reading(1_800_000_000)
cut.append((len(memory), values[:2] + (None,) * 3))
memory += record[:8]
with open("memory.bin", "wb") as file:
    file.write(memory)

found, offset = {False: [], True: []}, 0
for entry in export(example_layouts("station"), "memory.bin", *holes):
    assert entry["offset"] == offset, entry
    offset += entry["size"]
    if entry["kind"] == "record":
        values = tuple(entry["fields"][name] for name in ["time", "sensor", "low", "high", "battery"])
        found[entry["partial"]].append((entry["offset"], values))

assert offset == len(memory) + 7
assert found[False] == survivors
assert found[True] == cut, set(found[True]) ^ set(cut)
with open("memory.bin", "rb") as file:
    assert file.read() == memory
