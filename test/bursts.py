#!/usr/bin/env python3
# Damages a large capture of bursts of every length, and checks that the built program returns
# exactly those that survived, each at its own size.
import binascii, json, os, random, struct, subprocess, time

LAYOUTS = os.path.join(os.path.dirname(os.path.abspath(__file__)), "../examples/burst.layouts")
MEGABYTES = int(os.environ.get("MEGABYTES", 16))
rng = random.Random(1)

memory, expected, holes = bytearray(), [], []
while len(memory) < MEGABYTES << 20:
    samples = rng.choices(range(-400, 851), k=rng.randint(1, 200))
    body = b"\xa5\x5a" + struct.pack(f"<B{len(samples)}h", len(samples), *samples)
    burst = bytearray(body + struct.pack("<H", binascii.crc_hqx(body, 0xFFFF)))
    start, fate = len(memory), rng.random()
    if fate < 0.05:
        burst[rng.randrange(3, len(burst))] ^= 1 << rng.randrange(8)
    elif fate < 0.055:
        holes.append(f"--missing={start + 2}+1")
        expected.append((start, 3, True, None))
    elif fate < 0.06:
        holes.append(f"--missing={start + 4}+1")
        expected.append((start, len(burst), True, [None] + samples[1:]))
    else:
        expected.append((start, len(burst), False, samples))
    memory += burst

began = time.monotonic()
command = [os.environ["PROGRAM"], LAYOUTS, "-", "--format", "jsonl", *holes]
output = subprocess.run(command, input=memory, check=True, stdout=subprocess.PIPE).stdout
print(f"{len(memory)} bytes in {time.monotonic() - began:.2f} s")

records = (entry for entry in map(json.loads, output.splitlines()) if entry["kind"] == "record")
found = [(entry["offset"], entry["size"], entry["partial"], entry["fields"]["samples"]) for entry in records]
for record, wanted in zip(found, expected):
    assert record == wanted, f"\n{record}\n{wanted}"
assert len(found) == len(expected)
