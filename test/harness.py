# What the scripts share: one way to run the built program, and the records that several of them make.
import binascii, json, os, struct, subprocess, tempfile, time, zlib
from collections import namedtuple

EXAMPLES = os.path.join(os.path.dirname(os.path.abspath(__file__)), "../examples")

Result = namedtuple("Result", "stdout stderr seconds processor_seconds peak_megabytes")


# Runs the program and checks its exit code. The layouts are a text, which is left in the file
# "layouts". The capture is the name of a file, or else bytes to pipe to standard input.
def run(layouts, capture, *options, exit_code=0, keeps_report=True):
    with open("layouts", "w", encoding="utf-8") as file:
        file.write(layouts)
    name, piped = (capture, b"") if isinstance(capture, str) else ("-", capture)

    # The output goes to files, so that the program never waits for a reader.
    with tempfile.TemporaryFile(dir=".") as out, tempfile.TemporaryFile(dir=".") as errors:
        began = time.monotonic()
        child = subprocess.Popen(
            [os.environ["PROGRAM"], "layouts", name, *options],
            stdin=subprocess.PIPE, stdout=out if keeps_report else subprocess.DEVNULL, stderr=errors,
        )
        try:
            with child.stdin:
                child.stdin.write(piped)
        except BrokenPipeError:
            pass  # It refuses bad layouts without reading the capture.
        _, status, usage = os.wait4(child.pid, 0)
        seconds, child.returncode = time.monotonic() - began, os.waitstatus_to_exitcode(status)
        stdout, stderr = text_of(out), text_of(errors)

    assert child.returncode == exit_code, f"exit code {child.returncode}: {stderr}"
    return Result(stdout, stderr, seconds, usage.ru_utime, usage.ru_maxrss // 1024)


def text_of(file):
    file.seek(0)
    return file.read().decode()


# Returns the entries of the export, and prints how long it took.
def export(layouts, capture, *options):
    result = run(layouts, capture, "--format", "jsonl", *options)
    print(f"exported in {result.seconds:.2f} s: {result.stderr.strip()}")
    return [json.loads(line) for line in result.stdout.splitlines()]


def example_layouts(name):
    with open(f"{EXAMPLES}/{name}.layouts", encoding="utf-8") as file:
        return file.read()


def with_crc16(data):
    return data + struct.pack("<H", binascii.crc_hqx(data, 0xFFFF))


def with_crc32(data):
    return data + struct.pack("<I", zlib.crc32(data))


# Returns some samples, and the bytes of their burst in examples/burst.layouts, up to its checksum.
def any_burst(rng):
    samples = rng.choices(range(-400, 851), k=rng.randint(1, 200))
    return samples, b"\xa5\x5a" + struct.pack(f"<B{len(samples)}h", len(samples), *samples)
