#!/usr/bin/env python3
# Checks that the built program's work doesn't grow faster than its input. Each case is timed against
# a plain one that should take about as long, so that the machine's own speed doesn't count.
import itertools, random, struct

from harness import run, with_crc32

failures = []


def processor_seconds(layouts, capture, *options):
    return run(layouts, capture, *options, keeps_report=False).processor_seconds


def compare(name, seconds, plain_seconds, factor=5):
    print(f"{name}: {seconds:.2f} s, against {plain_seconds:.2f} s")
    if seconds > factor * plain_seconds + 0.5:
        failures.append(name)


# Zeros fit both layouts at every offset, and each long candidate loses to many short records.
def test_long_rivals():
    def seconds(size):
        layouts = f"record short\nx: u32le in 0..999\nrecord long\nx: u8 in 0..3\ny: bytes {size - 1}"
        return processor_seconds(layouts, bytes(1 << 20), "--complete-only")

    compare("rivals of 16 KB", seconds(16_384), seconds(16))


# Zeros fit at every offset, and with a byte too few for the last record, each ties with all its rivals.
def test_long_ties():
    def seconds(size):
        return processor_seconds(f"record r\nx: u8 in 0..3\ny: bytes {size - 1}", bytes((1 << 20) - 1), "--complete-only")

    compare("ties of 16 KB", seconds(16_384), seconds(16))


# Bytes that no rule reads should cost little, whatever the memory holds and wherever it's missing.
def test_long_records():
    size, rng = 1 << 20, random.Random(1)
    captures = {"zeros": bytes(size), "erased": b"\xff" * size, "noise": rng.randbytes(size)}
    holes = [f"--missing={at}+8" for at in range(0, size, 1 << 16)]
    for (name, capture), options in itertools.product(captures.items(), [[], holes]):
        def seconds(body_size):
            layouts = "record short\nx: u32le in 0..999\n" + "".join(
                f"record long{index}\nx: {field}\ny: bytes {body_size}\n"
                for index, field in enumerate(["i8 in -1..3", "marker ff ff"])
            )
            return processor_seconds(layouts, capture, *options)

        compare(f"8 KB records in {name}, with {len(options)} holes", seconds(8192), seconds(16))


def serial_numbers(count):
    return "record r\nid: u32le in " + ", ".join(map(str, random.Random(1).sample(range(1 << 32), count)))


def test_long_list_of_values():
    noise = random.Random(2).randbytes(2 << 20)
    compare("5,000 values", *(processor_seconds(serial_numbers(count), noise) for count in [5000, 500]))


# The sieve sees to a marker, but no single byte tells much about a long list of values.
def test_varying_records():
    noise = random.Random(2).randbytes(1 << 20)
    heads = {"a marker": ("record r\nm: marker a5 5a", 128), "a range": (serial_numbers(5000), 8)}
    for name, (head, megabytes) in heads.items():
        def seconds(size):
            layouts = f"{head}\nn: u8\n" + "".join(f"f{index}: bytes {size}\n" for index in range(100))
            return processor_seconds(layouts, noise * megabytes)

        compare(f"{name} before 100 varying fields", seconds("n"), seconds(128))


# Blank memory should be read once, however many pages it has and however many holes are in one.
def test_erased_pages():
    size, layouts = 64 << 20, "record r\nm: marker a5 5a"
    capture = b"\xff" * (size - 1) + b"\0"
    holes = [f"--missing={at}+1" for at in range(0, size, 2048)]
    plain = processor_seconds(layouts, capture, *holes)
    for page_size in [1, 512, size]:
        compare(f"erased pages of {page_size}", processor_seconds(layouts, capture, *holes, f"--erased=ff:{page_size}"), plain)


CRC = "crc: u32le\nrequire crc == crc32(sync..body)\n"


# Each record fills a page, and every fourth page is erased.
def compare_erased(name, layouts, records, count, *options, factor=5):
    size = len(records[0])
    capture = b"".join(record * 3 + b"\xff" * size for record in records) * count
    compare(name, processor_seconds(layouts, capture, f"--erased=ff:{size}", *options), processor_seconds(layouts, capture), factor)


def test_long_fields_beside_erased_pages():
    def samples(count, rule="in -400..850"):
        layouts = f'record page\nsync: marker "PAGE"\ntime: u32le\nbody: i16le[{count}] {rule}\n{CRC}'
        return layouts, with_crc32(b"PAGE" + struct.pack(f"<I{count}h", 1_700_000_000, *[215] * count))

    layouts, record = samples(2042)
    compare_erased("128 MB of 4 KB lists", layouts, [record], 8192)

    record = with_crc32(bytes.fromhex("a55ac33c") + b"temp=21.5 " * 3276)
    compare_erased("64 MB of 32 KB texts", f"record log\nsync: marker a5 5a c3 3c\nbody: text 32760\n{CRC}", [record], 512)

    compare("one list of 64 KB", processor_seconds(*samples(32_761)), processor_seconds(*samples(32_761, "")))


# The same amount of damaged memory should take as long in 32 KB records as in short ones. With two
# long fields, the one that survives makes a real candidate at most offsets.
def test_long_fields_beside_any_damage():
    bodies = {
        "a list": lambda size: f"body: i16le[{size // 2}] in -400..9000",
        "a preferred list": lambda size: f"body: i16le[{size // 2}]\nprefer body in -400..9000",
        "a text": lambda size: f"body: text {size}",
        "two lists": lambda size: f"first: i16le[{size // 4}] in -400..9000\nbody: u8[{size // 2}] in 1..255",
        "two texts": lambda size: f"first: text {size // 2}\nbody: text {size // 2}",
        "a text and an end": lambda size: f"first: text {size - 4}\nbody: u32le in 0x21202120",
        "a text before a length": lambda size: f"first: text {size - 34}\nn: u8 in 32..33\nbody: text n + 1",
    }
    damages = {
        "erased pages": lambda record: (record * 3 + b"\xff" * len(record), len(record)),
        "a hole in each record": lambda record: (record[:99] + b"\xff" + record[100:], 1),
        "many holes in each record": lambda record: (record[:8] + record[8:].replace(b" !" * 32, b" !" * 31 + b"\xff!"), 1),
    }
    for (name, body), (damage, spoil) in itertools.product(bodies.items(), damages.items()):
        def seconds(size):
            piece, page_size = spoil(with_crc32(b"PAGE" + b" !" * (size // 2 - 4)))
            layouts = f'record page\nsync: marker "PAGE"\n{body(size - 8)}\n{CRC}'
            return processor_seconds(layouts, piece * ((4 << 20) // len(piece)), f"--erased=ff:{page_size}")

        compare(f"{name}, with {damage}", seconds(32_768), seconds(256))


def many_layouts(fields):
    return "".join(f"record r{kind}\n{fields.format(kind=kind)}\n{CRC}" for kind in range(100))


# Each layout has to look at each of the 131,000 holes, which the plain run doesn't have.
def test_many_layouts_beside_erased_pages():
    layouts = many_layouts("sync: marker a5 5a\nkind: u8 in {kind}\nbody: bytes 505")
    records = [with_crc32(b"\xa5\x5a" + bytes([kind]) + b"\x80" * 505) for kind in range(100)]
    for options in [[], ["--complete-only"]]:
        compare_erased(f"256 MB of 100 layouts, with {options}", layouts, records, 1310, *options, factor=15)


# Offsets beside a hole should be ruled out in bulk, as others are, whichever part of a record is left
# to tell them by. So with the same number of holes, long records should take no longer than short
# ones that are spread as thinly.
def test_many_layouts_of_any_shape():
    head = "sync: marker a5 5a\nkind: u8 in {kind}\n"
    weak = "".join(f"f{index}: u8 in 32..47\n" for index in range(7))
    shapes = {
        "a head": (head + "body: bytes SIZE", b"\xa5\x5aK", b""),
        "a tail": ("sync: bytes SIZE\nkind: u8 in {kind}\nbody: marker a5 5a", b"", b"K\xa5\x5a"),
        "both ends": (head + "rest: bytes SIZE\nbody: marker c3 3c", b"\xa5\x5aK", b"\xc3\x3c"),
        "a weak tail": (head + "rest: bytes SIZE\nbody: u8 in 32..127", b"\xa5\x5aK", b"."),
        "weak fields": ("sync: bytes SIZE\n" + weak + "body: u8 in {kind}, 64..127", b"", b".......K"),
        "a repeated count": (head + "n: u16le\nrest: bytes SIZE\nbody: u16le\nrequire n == body", b"\xa5\x5aK12", b"12"),
        "a text": (head + "body: text SIZE", b"\xa5\x5aK", b""),
        "an early length": (head + "n: u8\nrest: bytes SIZE\nbody: text n", b"\xa5\x5aK\4", b"...."),
        "a late length": (head + "rest: bytes SIZE\nn: u8\nbody: bytes n", b"\xa5\x5aK", b"\4...."),
    }
    filler = bytes(random.Random(1).choices(b"abc. 123", k=2036))
    for name, (fields, before, after) in shapes.items():
        def seconds(size):
            layouts = many_layouts(fields.replace("SIZE", str(size)))
            records = (with_crc32((before + filler[:size] + after).replace(b"K", bytes([kind]))) for kind in range(100))
            capture = b"".join(record.ljust(2048, b"~") * 3 + b"\xff" * 2048 for record in records) * 10
            return processor_seconds(layouts, capture, "--erased=ff:2048")

        compare(f"100 layouts with {name}", seconds(2036), seconds(4))


# Whatever a file can have many of, one long file should take as long as 32 short ones.
def test_long_files():
    def lines(line, count):
        return "".join(line.format(index=index, half=index // 2) + "\n" for index in range(count))

    makers = {
        "layouts": lambda count: lines("record r{index}\nm: marker {index:04x}", count),
        "fields": lambda count: "record r\nm: marker a5\n" + lines("f{index}: u8", count),
        "rules": lambda count: "record r\nf: u16le\n" + lines("require f != {index}", count),
        "fields with rules": lambda count: "record r\n" + lines("f{index}: u8\nrequire f{half} <= f{index}", count // 4),
        "varying fields": lambda count: "record r\nn: u8 in 0\n" + lines("f{index}: text n", count),
        "values": serial_numbers,
    }
    for name, make in makers.items():
        short = sum(processor_seconds(make(2000), b"") for _ in range(32))
        compare(f"a long file of {name}", processor_seconds(make(64_000), b""), short)


test_long_rivals()
test_long_ties()
test_long_records()
test_long_list_of_values()
test_varying_records()
test_erased_pages()
test_long_fields_beside_erased_pages()
test_long_fields_beside_any_damage()
test_many_layouts_beside_erased_pages()
test_many_layouts_of_any_shape()
test_long_files()
assert not failures, f"too slow: {failures}"
