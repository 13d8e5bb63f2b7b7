#!/usr/bin/env python3
# Erases 200 pages in a dump of 20,000 bursts that have no checksum, and checks that the built program
# says just what it does with each page declared, and gives no erased byte as data.
import random

from harness import any_burst, export, run

LAYOUTS = "record burst\nsync: marker a5 5a\ncount: u8 in 1..200\nsamples: i16le[count] in -400..850"
PAGE = 512
rng = random.Random(1)

memory = bytearray().join(any_burst(rng)[1] for _ in range(20_000))
pages = set(rng.sample(range(len(memory) // PAGE), 200))
for page in pages:
    memory[page * PAGE : (page + 1) * PAGE] = b"\xff" * PAGE


def output(*options):
    result = run(LAYOUTS, memory, *options)
    return result.stdout, result.stderr


# Returns the `partial` label of each record that runs into an erased page.
def labels_of_cut_records(*options):
    return [
        entry["partial"] for entry in export(LAYOUTS, memory, *options)
        if entry["kind"] == "record" and (entry["offset"] + entry["size"] - 1) // PAGE in pages
    ]


declared = [f"--missing={page * PAGE}+{PAGE}" for page in pages]
for options in [[], ["--format=jsonl"], ["--complete-only"]]:
    assert output(f"--erased=ff:{PAGE}", *options) == output(*declared, *options), options

without, labels = labels_of_cut_records(), labels_of_cut_records(f"--erased=ff:{PAGE}")
print(f"{without.count(False)} cut bursts pass for whole without --erased, and {labels.count(True)} are partial with it")
assert without.count(False) > 150 and len(labels) > 150 and all(labels)
