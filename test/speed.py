#!/usr/bin/env python3
# Checks that the built program's work doesn't grow faster than its input. Each case is timed against
# a plain one that should take about as long, so that the machine's own speed doesn't count.
import os, resource, subprocess

failures = []


def processor_seconds(layouts, capture, *options):
    with open("layouts", "w") as file:
        file.write(layouts)
    before = resource.getrusage(resource.RUSAGE_CHILDREN).ru_utime
    command = [os.environ["PROGRAM"], "layouts", "-", *options]
    subprocess.run(command, input=capture, check=True, stdout=subprocess.DEVNULL, stderr=subprocess.DEVNULL)
    return resource.getrusage(resource.RUSAGE_CHILDREN).ru_utime - before


def compare(name, seconds, plain_seconds):
    print(f"{name}: {seconds:.2f} s, against {plain_seconds:.2f} s")
    if seconds > 5 * plain_seconds + 0.5:
        failures.append(name)


# Zeros fit both layouts at every offset, and each long candidate loses to many short records.
def test_long_rivals():
    def seconds(size):
        layouts = f"record short\nx: u32le in 0..999\nrecord long\nx: u8 in 0..3\ny: bytes {size - 1}"
        return processor_seconds(layouts, bytes(1 << 20), "--complete-only")

    compare("rivals of 16 KB", seconds(16_384), seconds(16))


test_long_rivals()
assert not failures, f"too slow: {failures}"
