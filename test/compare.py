#!/usr/bin/env python3
# Makes up layouts and damaged captures, and compares the built program's output with reference.py's.
# The proofs start after the layouts are read and stop before the report is written, and this covers
# both of those ends. Set ROUNDS to try more.
import json, math, os, random, struct
from collections import Counter
from functools import partial

import reference
from harness import run
from reference import CHECKSUMS, Field, Layout, Rule, judge_field

ROUNDS = int(os.environ.get("ROUNDS", 400))


# Makes up a layout, along with one record that passes its required rules.
class Draft:
    def __init__(self, name, may_vary):
        self.name, self.lines = name, [f"record {name}"]
        self.fields, self.rules, self.sample = {}, [], []
        self.fixed_required_points = 0
        self.add_number(is_limited=True)
        adders = [self.add_number] * 4 + [self.add_marker, self.add_text, self.add_bytes]
        if may_vary:
            adders += [self.add_list] + [partial(self.add_varying, add) for add in (self.add_list, self.add_text, self.add_bytes)] * 2
        for _ in range(rng.choice([1, 3, 6, 12] if may_vary else [0, 1, 3, 6, 24])):
            rng.choice(adders + [self.add_checksum, self.add_relation, self.add_relation, self.add_reduction])()

        required = self.fixed_required_points
        self.partial_needs = min(16, math.ceil(required / 2))
        if rng.random() < 0.3:
            self.partial_needs = rng.randint(1, required + 1)
            self.lines.append(f"partial needs {self.partial_needs}")

    def layout(self):
        return Layout(self.name, list(self.fields.values()), self.rules, self.partial_needs)

    def add_field(self, type, data, details="", term=None, width=None):
        tree = term and reference.parse_relation(term)
        field = Field(f"f{len(self.fields)}", type, len(self.sample), len(data), tree, width)
        self.fields[field.name] = field
        self.sample += data
        self.lines.append(f"{field.name}: {type}{'' if width else ' '}{details}")
        return field

    # The rule is the one on the last line so far. If it's on a text or a list, the points are for each item.
    def add_rule(self, wording, judge, points, is_required=True, items=None):
        def worth(fields, cells):
            if items and items.type == "text":
                return reference.text_points(fields[items.name], cells)
            return points * (fields[items.name].size // items.width if items else 1)

        most = points * (items.size // (items.width or 1) if items else 1)
        if rng.random() < 0.15:
            most = rng.choice([1, 7, 300, 70_000])
            self.lines[-1] += f" score {most}"
            worth = lambda fields, cells: most
        self.rules.append(Rule(wording, judge, is_required, worth))
        if is_required and not (items and items.term):
            self.fixed_required_points += most

    def add_marker(self):
        data, quoted = rng.randbytes(any_size()), rng.choice(["", "", "a #\t", "é"])
        written = data.hex(" ", rng.choice([1, 4])) + (f' "{quoted}"' if quoted else "")
        data += quoted.encode()
        field = self.add_field("marker", data, written)
        self.add_rule(f"{field.name} is {written}", judge_field(reference.judge_marker, field.name, data), 8 * len(data))

    # Adds a length, and then a field whose size is some term of it and the other fields above.
    def add_varying(self, add):
        type = rng.choice(["u8", "u8", "i8", "u32le", "i64be"])
        data = rng.choice([0, 1, 2, 5, 20]).to_bytes(int(type[1:3]) // 8, "big" if "be" in type else "little")
        length = self.add_field(type, data).name
        if rng.random() < 0.3:
            self.add_number()
        names = self.number_names("ui")
        other = any_term(names, False, 2)
        term = rng.choice([length] * 3 + [
            f"{length} - 1", f"2 * {length}", f"9 / {length}", f"({length} + ({other})) % 6", f"{rng.choice(names)} & 3",
        ])
        if not self.value(term) >= 0:
            term = length
        add(self.value(term), term)

    def add_text(self, size=None, term=None):
        size = size if term else any_size()
        data = bytes(rng.choices(range(32, 127), k=rng.randint(0, size))).ljust(size, b"\0")
        field = self.add_field("text", data, term or size, term)
        self.add_rule(f"{field.name} is text", judge_field(reference.judge_text, field.name), 1, items=field)

    def add_bytes(self, size=None, term=None):
        size = size if term else any_size()
        self.add_field("bytes", rng.randbytes(size), term or size, term)

    def add_number(self, is_limited=False):
        type, _, draw = any_number_type()
        field = self.add_field(type, draw())
        place = "field" if is_limited else rng.choice(["field", "require", "prefer", None])
        self.add_ranges(field, field, self.sample, place)

    # Most items are the value that the ranges are made for.
    def add_list(self, count=None, term=None):
        count = count if term else rng.choice([1, 2, 3, 9])
        type, width, draw = any_number_type()
        usual, place = draw(), rng.choice(["field", "require", "prefer", None])
        data = b"".join(usual if place in ("field", "require") or rng.random() < 0.7 else draw() for _ in range(count))
        field = self.add_field(type, data, f"[{term or count}] ", term, width)
        self.add_ranges(field, Field(field.name, type, 0, width), list(usual), place)

    # The ranges have the value that `number` has in the cells.
    def add_ranges(self, field, number, cells, place):
        if place is None:
            return

        make_ranges = real_ranges if number.type[0] == "f" else whole_ranges
        ranges, legal_count = make_ranges(reference.value_of(number, cells), number)
        written = "in " + ", ".join(f"{low}" if low == high else f"{low}..{high}" for low, high in ranges)
        if place == "field":
            self.lines[-1] += written
        else:
            self.lines.append(f"{place} {field.name} {written}")
        points = max((256**number.size // legal_count).bit_length() - 1, 1)
        judge = judge_field(reference.judge_ranges, field.name, ranges)
        self.add_rule(f"{field.name} {written}", judge, points, place != "prefer", field if field.width else None)

    def number_names(self, letters):
        return [field.name for field in self.fields.values() if field.type[0] in letters and not field.width]

    def value(self, wording):
        return reference.evaluate(reference.parse_relation(wording), self.fields, self.sample)

    def add_checksum(self):
        name, names = rng.choice(list(CHECKSUMS)), list(self.fields)
        first, last = sorted(rng.choices(range(len(names)), k=2))
        call = f"{name}({names[first]}..{names[last]})" if first < last else f"{name}({names[first]})"
        value = self.value(call)
        field = self.add_field("u32be", value.to_bytes(4, "big"))
        self.add_statement(f"{field.name} == {call}")

    def add_relation(self):
        is_real = rng.random() < 0.3
        names = self.number_names("uif" if is_real else "ui")
        if not names:
            return

        wording = f"{rng.choice(names)} {rng.choice(COMPARATORS)} {any_term(names, is_real, 3)}"
        for _ in range(rng.choice([0, 0, 1, 2, 9])):
            joint = rng.choice(["", f" and {rng.choice(names)}", f" or {any_term(names, is_real, 1)}"])
            wording += f"{joint} {rng.choice(COMPARATORS)} {any_term(names, is_real, 2)}"
        self.add_statement(wording)

    # An equation with a mask, a remainder or a shift on one side, or something that's nearly one.
    def add_reduction(self):
        names = self.number_names("ui")
        checksum = f"{rng.choice(list(CHECKSUMS))}({rng.choice(list(self.fields))})"
        term = rng.choice([checksum] + names)
        if names and rng.random() < 0.3:
            term = f"({term} - {any_term(names, False, 2)})"
        number = rng.getrandbits(rng.choice([1, 3, 5, 8, 64]))
        operands = [term, rng.choice(["{}", "{:#x}", "({})", "-{}"]).format(number)]
        side = rng.choice([" & ", " % ", " >> "]).join(rng.choice([operands, operands, operands[::-1]]))
        value = self.value(side)
        target = value if abs(value) < 1 << 64 else 0
        self.add_statement(rng.choice([f"{side} == {target}", f"{target} == ({side})"]))

    def add_statement(self, wording):
        points = reference.usual_points(reference.parse_relation(wording), self.fields)
        judge = partial(reference.evaluate, reference.parse_relation(wording))
        is_required = self.value(wording) and rng.random() < 0.7
        self.lines.append(f"{'require' if is_required else 'prefer'} {wording}")
        self.add_rule(wording, judge, points, is_required)


COMPARATORS = ["==", "!=", "<", "<=", ">", ">="]


def any_size():
    return rng.choice([1, 2, 3, 5, 9, 17, rng.choice([4, 40, 270])])


def any_bytes(size):
    return bytes(rng.choice([0, 0xFF, 0x80, rng.randrange(256), rng.randrange(256)]) for _ in range(size))


# Returns the type's name and size, and a function that makes up the bytes of a value.
def any_number_type():
    letter, order = rng.choice("uuiif"), rng.choice(["le", "be"])
    size = rng.choice([4, 8] if letter == "f" else [1, 1, 2, 3, 4, 5, 6, 7, 8])
    form = {"le": "<", "be": ">"}[order] + ("f" if size == 4 else "d")

    def draw():
        return struct.pack(form, rng.randint(-999, 999) / 10) if letter == "f" else any_bytes(size)

    return f"{letter}{8 * size}{order if size > 1 else ''}", size, draw


# Only a small constant multiplies, so that no term is refused for its size.
def any_term(names, is_real, depth):
    if depth == 0 or rng.random() < 0.2:
        return rng.choice([rng.choice(names)] * 4 + ["0", "3", "0xff", "2.5" if is_real else "70"])
    left, right = any_term(names, is_real, depth - 1), any_term(names, is_real, depth - 1)
    symbol = rng.choice(["+", "-", "/"] + ([] if is_real else ["%", "&", "|", "^", ">>"]))
    both = f"{left} {symbol} {right}"
    return rng.choice([both, both, both, f"({both})", f"abs({left})", f"-{left}", f"{left} * 5"])


# Each of these returns ranges that have the value, and how many bit patterns they allow.
def whole_ranges(value, field):
    lowest = -(256**field.size) // 2 if field.type[0] == "i" else 0
    highest = lowest + 256**field.size - 1
    ranges = []
    for middle in [value] + [rng.randint(lowest, highest) for _ in range(rng.choice([0, 0, 1, 11]))]:
        below, above = (rng.choice([0, 1, rng.randrange(16**field.size)]) for _ in range(2))
        ranges.append((max(middle - below, lowest), min(middle + above, highest)))
    rng.shuffle(ranges)

    count, reached = 0, lowest - 1
    for low, high in sorted(ranges):
        count += max(high - max(low - 1, reached), 0)
        reached = max(reached, high)
    return ranges, count


def real_ranges(value, field):
    def rank(real):
        pattern = int.from_bytes(struct.pack(">f" if field.size == 4 else ">d", abs(real)), "big")
        return -pattern if real < 0 else pattern

    low, high = (round(value + sign * rng.choice([0, 0.1, 200]), 1) for sign in (-1, 1))
    return [(low, high)], rank(high) - rank(low) + 1 + (low <= 0 <= high)


def damaged_capture(drafts):
    data = bytearray()
    for _ in range(rng.randint(1, 7)):
        record = bytearray(rng.choice(drafts).sample)
        if rng.random() < 0.4:
            record[rng.randrange(len(record))] ^= 1 << rng.randrange(8)
        data += record[: rng.choice([None, None, None, rng.randrange(len(record))])]
        data += rng.choice([b"", b"", any_bytes(any_size()), any_bytes(1) * rng.randrange(80)])
    data = data[rng.choice([0, 1, 4]) : max(len(data) - rng.choice([0, 1, 9]), 0)]

    starts = [rng.randint(0, len(data)) for _ in range(rng.choice([0, 1, 3, 12]))]
    return data, [(start, min(rng.choice([0, 1, 2, 5, 30]), len(data) - start)) for start in starts]


# Erases a few pages, and a few stretches that only come close.
def erase_some(data):
    byte, size = rng.choice([0, 0xFF, rng.choice(data or [0])]), rng.choice([1, 2, 3, 4, 8, 16, 50])
    for _ in range(rng.randint(0, 4)):
        start = size * rng.randint(0, len(data) // size) + rng.choice([0, 0, 0, 1])
        end = start + size * rng.randint(1, 2) - rng.choice([0, 0, 0, 1])
        data[start:end] = bytes([byte]) * len(data[start:end])
    return byte, size


# The export writes some floats as strings, and some as whole numbers.
def comparable(written, value):
    if isinstance(value, list) and isinstance(written, list) and len(written) == len(value):
        pairs = list(map(comparable, written, value))
        return [pair[0] for pair in pairs], [pair[1] for pair in pairs]
    if isinstance(value, float) and written is not None:
        assert isinstance(written, str) != math.isfinite(value), written
        return repr(float(written)), repr(value + 0.0)  # A negative zero is written as 0.
    return written, value


def check_entry(entry, expected):
    for name in expected.get("fields", {}).keys() & entry.get("fields", {}).keys():
        entry["fields"][name], expected["fields"][name] = comparable(entry["fields"][name], expected["fields"][name])
    assert entry == expected, f"\n{entry}\n{expected}"


# The text report spells a number as the export does, which has been checked by now.
def written_fields(line, layouts):
    entry = json.loads(line, parse_int=str, parse_float=str)
    for layout in layouts:
        for field in layout.fields if layout.name == entry.get("layout") else []:
            value = entry["fields"][field.name]
            if isinstance(value, list):
                value = f"[{','.join(item or '?' for item in value)}]"
            yield field.name, "?" if value is None else json.dumps(value) if field.type == "text" else value


def check_round(seen, may_vary, erases):
    drafts = [Draft(f"r{index}", may_vary) for index in range(rng.randint(1, 3))]
    data, holes = damaged_capture(drafts)
    if erases:
        byte, page_size = erase_some(data)
    written = "".join(f"{line}\n" for draft in drafts for line in draft.lines)
    with open("capture", "wb") as file:
        file.write(data)

    memory, allows_partial = list(data), rng.random() < 0.8
    options = [] if allows_partial else ["--complete-only"]
    for start, size in holes:
        memory[start : start + size] = [None] * size
        options += ["--missing", f"{start:#x}+{size}"]

    if erases:
        options += ["--erased", rng.choice(["{:02x}:{}", "{:02X}:{:#x}"]).format(byte, page_size)]
        for start in reference.erased_pages(memory, byte, page_size):
            seen.update(["partly_declared_page" if len(set(memory[start : start + page_size])) > 1 else "erased_page"])
            memory[start : start + page_size] = [None] * page_size

    layouts = [draft.layout() for draft in drafts]
    expected, candidate_count = reference.export(layouts, memory, allows_partial)
    lines = run(written, "capture", *options, "--format", "jsonl").stdout.splitlines()
    for line, wanted in zip(lines, expected):
        check_entry(json.loads(line), wanted)
    assert len(lines) == len(expected)

    report = run(written, "capture", *options)
    text = [reference.text_lines(entry, written_fields(line, layouts), memory) for entry, line in zip(expected, lines)]
    assert report.stdout == "".join(f"{line}\n" for entry in text for line in entry), report.stdout
    assert report.stderr == reference.summary(expected, candidate_count, len(data)), report.stderr

    for record in (entry for entry in expected if entry["kind"] == "record"):
        seen.update(reason["verdict"] for reason in record["reasons"])
        seen.update(
            complete=not record["partial"], partial=record["partial"], contested=record["rivals"] > 0,
            long=record["size"] > 256, many_rules=len(record["reasons"]) > 16,
        )
        (layout,) = (layout for layout in layouts if layout.name == record["layout"])
        for items in (record["fields"][field.name] for field in layout.fields if field.width):
            seen.update(["unknown_list" if items is None else "cut_list" if None in items else "list" if items else "empty_list"])


seen = Counter()
for seed in range(3 * ROUNDS):
    rng = random.Random(seed)
    try:
        check_round(seen, may_vary=seed >= ROUNDS, erases=seed >= 2 * ROUNDS)
    except Exception:
        print(f"round {seed} failed, with these layouts:\n{open('layouts').read()}")
        raise

# A generator that made nothing of interest would pass too.
print(dict(seen))
assert len(seen) == 14 and min(seen.values()) >= 20
