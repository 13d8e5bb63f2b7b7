# What README.md and NOTES.md say that the tool does, written out plainly for compare.py. A record's
# bytes are a list of cells, with None for a missing one. A verdict is True, False or None.
import ast, decimal, math, operator, struct, zlib
from collections import namedtuple

# A varying field has a `term` for its size, and a list a `width` for its items. A field's `at` and
# `size` are those in one record, or None if it's unknown there. A judge takes the fields and the cells.
Field = namedtuple("Field", "name type at size term width", defaults=[None, None])
Rule = namedtuple("Rule", "wording judge is_required points")
Layout = namedtuple("Layout", "name fields rules partial_needs")
Candidate = namedtuple("Candidate", "end index start score")

VERDICTS = {True: "passed", False: "failed", None: "untested"}


def crc(width, polynomial, initial, is_reflected, final=0):
    def reflect(value, bits):
        return int(f"{value:0{bits}b}"[::-1], 2) if is_reflected else value

    def compute(data):
        state = initial
        for byte in data:
            state ^= reflect(byte, 8) << (width - 8)
            for _ in range(8):
                state = (state << 1 ^ (polynomial if state >> (width - 1) else 0)) % (1 << width)
        return reflect(state, width) ^ final

    return width, compute


# Each one's width in bits, and its function.
CHECKSUMS = {
    "sum8": (8, lambda data: sum(data) % 256),
    "sum16": (16, lambda data: sum(data) % 65536),
    "xor8": (8, lambda data: sum(sum(byte >> bit & 1 for byte in data) % 2 << bit for bit in range(8))),
    "crc8": crc(8, 0x07, 0, False),
    "crc8_maxim": crc(8, 0x31, 0, True),
    "crc16_ccitt": crc(16, 0x1021, 0xFFFF, False),
    "crc16_modbus": crc(16, 0x8005, 0xFFFF, True),
    "crc16_xmodem": crc(16, 0x1021, 0, False),
    "crc32": (32, zlib.crc32),
    "crc32c": crc(32, 0x1EDC6F41, 0xFFFFFFFF, True, 0xFFFFFFFF),
}


def items_of(field):
    return (Field(field.name, field.type, at, field.width) for at in range(field.at, field.at + field.size, field.width))


def value_of(field, cells):
    if field.at is None:
        return None
    if field.width:
        return [value_of(item, cells) for item in items_of(field)]
    part = cells[field.at : field.at + field.size]
    if None in part:
        return None
    data, order = bytes(part), "big" if field.type.endswith("be") else "little"
    if field.type in ("marker", "bytes"):
        return data.hex()
    if field.type == "text":
        return data.rstrip(b"\0").decode()
    if field.type[0] != "f":
        return int.from_bytes(data, order, signed=field.type[0] == "i")

    form = (">" if order == "big" else "<") + ("f" if field.size == 4 else "d")
    (real,) = struct.unpack(form, data)
    if field.size == 8 or not math.isfinite(real):
        return real
    roundings = [decimal.Context(digits, way) for digits in range(1, 10) for way in ("ROUND_HALF_UP", "ROUND_UP")]
    decimals = (float(rounding.create_decimal(real)) for rounding in roundings)
    return next(short for short in decimals if abs(short) < 3.4028236e38 and struct.pack(form, short) == data)


def all_of(verdicts):
    result = True
    for verdict in verdicts:
        if verdict is False:
            return False
        result = result and verdict
    return result


def any_of(verdicts):
    return True if True in verdicts else None if None in verdicts else False


def judge_field(judge, name, *details):
    return lambda fields, cells: None if fields[name].at is None else judge(fields[name], *details, cells)


def judge_marker(field, expected, cells):
    return all_of([None if cell is None else cell == byte for cell, byte in zip(cells[field.at :], expected)])


def judge_text(field, cells):
    part = cells[field.at : field.at + field.size]
    left = bytes(cell for cell in part if cell is not None).rstrip(b"\0")
    return all(32 <= byte < 127 for byte in left) and (None if None in part else True)


def text_points(field, cells):
    return max(len(value_of(field, cells)), 1) if field.size else 0


def judge_ranges(field, ranges, cells):
    if field.width:
        return all_of(judge_ranges(item, ranges, cells) for item in items_of(field))
    value = value_of(field, cells)
    if value is not None:
        return any(low <= value <= high for low, high in ranges)
    return None if any(could_be_within(field, low, high, cells) for low, high in ranges) else False


# Takes the missing bytes together as one number, and bisects that. In each half of its values the
# field keeps its sign, and so only rises or only falls.
def could_be_within(field, low, high, cells):
    lost = [at for at in range(field.at, field.at + field.size) if cells[at] is None]
    if len(lost) == field.size:
        return True

    def value_with(filling):
        mended = list(cells)
        for at, byte in zip(lost, filling.to_bytes(len(lost), "big" if field.type.endswith("be") else "little")):
            mended[at] = byte
        value = value_of(field, mended)
        return value if value == value else math.copysign(math.inf, value)

    half = 256 ** len(lost) // 2
    for first, last in [(0, half - 1), (half, 2 * half - 1)]:
        is_rising = value_with(first) <= value_with(last)
        while first <= last:
            middle = (first + last) // 2
            value = value_with(middle)
            if low <= value <= high:
                return True
            first, last = (middle + 1, last) if (value < low) == is_rising else (first, middle - 1)
    return False


OPERATORS = {
    ast.Add: operator.add, ast.Sub: operator.sub, ast.Mult: operator.mul, ast.Mod: operator.mod,
    ast.BitAnd: operator.and_, ast.BitOr: operator.or_, ast.BitXor: operator.xor,
    ast.RShift: operator.rshift, ast.USub: lambda a: 0 - a,
    ast.Div: lambda a, b: a / b if isinstance(a, float) else a // b,
    ast.Eq: operator.eq, ast.NotEq: operator.ne, ast.Lt: operator.lt, ast.LtE: operator.le,
    ast.Gt: operator.gt, ast.GtE: operator.ge,
}


# A NaN stands for a term that's undefined, and None for one that needs a missing byte.
def apply(function, *terms):
    if any(term != term for term in terms):
        return math.nan
    if None in terms:
        return None
    if any(isinstance(term, float) for term in terms):
        terms = map(float, terms)
    try:
        return function(*terms)
    except (ZeroDivisionError, ValueError):
        return math.nan


# Python's own parser reads the relationship, since the precedence is meant to be Python's.
def parse_relation(wording):
    return ast.parse(wording.replace("..", ","), mode="eval").body


def evaluate(node, fields, cells):
    def inner(child):
        return evaluate(child, fields, cells)

    if isinstance(node, ast.BoolOp):
        return (all_of if isinstance(node.op, ast.And) else any_of)([inner(part) for part in node.values])
    if isinstance(node, ast.Compare):
        terms = [inner(term) for term in [node.left, *node.comparators]]
        results = [apply(OPERATORS[type(op)], a, b) for op, a, b in zip(node.ops, terms, terms[1:])]
        return all_of([False if result != result else result for result in results])
    if isinstance(node, ast.BinOp):
        return apply(OPERATORS[type(node.op)], inner(node.left), inner(node.right))
    if isinstance(node, ast.UnaryOp):
        return apply(OPERATORS[type(node.op)], inner(node.operand))
    if isinstance(node, ast.Constant):
        return node.value
    if isinstance(node, ast.Name):
        return value_of(fields[node.id], cells)
    if node.func.id == "abs":
        return apply(abs, inner(node.args[0]))
    first, last = fields[node.args[0].id], fields[node.args[-1].id]
    part = [None] if last.at is None else cells[first.at : last.at + last.size]
    return None if None in part else CHECKSUMS[node.func.id][1](bytes(part))


# The bits of a field or a checksum. Any other term has no limit.
def bits_of(node, fields):
    if isinstance(node, ast.Name) and node.id in fields:
        return 8 * fields[node.id].size
    return CHECKSUMS[node.func.id][0] if isinstance(node, ast.Call) and node.func.id in CHECKSUMS else math.inf


def narrowest(node, fields):
    if bits_of(node, fields) < math.inf:
        return bits_of(node, fields)
    return min((narrowest(child, fields) for child in ast.iter_child_nodes(node)), default=math.inf)


def usual_points(tree, fields):
    if not isinstance(tree, ast.Compare) or [type(op) for op in tree.ops] != [ast.Eq]:
        return 1
    limits = [narrowest(tree, fields)]
    for side in (side for side in [tree.left, *tree.comparators] if isinstance(side, ast.BinOp)):
        left, right = (part.value if isinstance(part, ast.Constant) else None for part in [side.left, side.right])
        if isinstance(side.op, ast.BitAnd):
            limits += [bin(mask).count("1") for mask in [left, right] if mask is not None]
        if isinstance(side.op, ast.Mod) and right is not None:
            limits.append(max((n for n in range(65) if 2**n <= right), default=0))
        if isinstance(side.op, ast.RShift) and right is not None:
            limits.append(bits_of(side.left, fields) - right)
    return max(min(limits), 1)


# A rule's points are a function of the record's fields and cells.
def score_of(layout, fields, cells):
    score = evidence = 0
    for rule in layout.rules:
        verdict = rule.judge(fields, cells)
        if rule.is_required and verdict is False:
            return None
        if verdict:
            score += rule.points(fields, cells)
            evidence += rule.points(fields, cells) * rule.is_required
    if None in cells and (evidence < layout.partial_needs or len(set(cells) - {None}) < 2):
        return None
    return score if score < 2**32 else None


def cells_at(memory, start, size):
    return [None] * min(-start, size) + memory[max(start, 0) : max(start + size, 0)] + [None] * (start + size - len(memory))


# Returns the fields and the cells of the record at this offset, or None if its sizes rule it out.
def measure(layout, memory, start):
    fields, end, is_known = {}, 0, True
    for field in layout.fields:
        size = field.size
        if is_known and field.term:
            count = evaluate(field.term, fields, cells_at(memory, start, end))
            is_known = count is not None
            if is_known and (count != count or count < 0):
                return None
            size = count * (field.width or 1) if is_known else None
        at, size = (end, size) if is_known else (None, None)
        fields[field.name] = field if (at, size) == (field.at, field.size) else field._replace(at=at, size=size)
        end += size or 0
        if end > 65_535:
            return None
    return fields, cells_at(memory, start, end)


# Returns the offsets of the erased pages. Nothing may depend on what a missing byte held.
def erased_pages(memory, byte, size):
    pages = {start: memory[start : start + size] for start in range(0, len(memory), size)}
    return [start for start, page in pages.items() if len(page) == size and set(page) <= {byte, None}]


def find_candidates(layouts, memory, allows_partial):
    found = []
    for index, layout in enumerate(layouts):
        for start in range(-sum(field.size for field in layout.fields), len(memory)):
            fields, cells = measure(layout, memory, start) or (None, [])
            score = score_of(layout, fields, cells) if fields and (allows_partial or None not in cells) else None
            if score is not None:
                found.append(Candidate(start + len(cells), index, start, score))
    return sorted(found)


# Each choice is the best that ends with its candidate. It has its total, the ranks of its records
# from the last one backwards, and the records, so that the better choice is the greater.
def choose(candidates, memory):
    choices = [(0, [], [])]
    for candidate in candidates:
        size = candidate.end - candidate.start
        rank = (None not in cells_at(memory, candidate.start, size), candidate.start, -size, -candidate.index)
        total, ranks, records = max(choice for choice in choices if not choice[2] or choice[2][-1].end <= candidate.start)
        choices.append((total + candidate.score, [rank] + ranks, records + [candidate]))
    return max(choices)[2]


def stretches(memory, start, limit):
    while start < limit:
        is_missing = memory[start] is None
        end = next((at for at in range(start, limit) if (memory[at] is None) != is_missing), limit)
        entry = {"kind": "missing" if is_missing else "unexplained", "offset": start, "size": end - start}
        if not is_missing and len(set(memory[start:end])) == 1:
            entry["fill"] = f"{memory[start]:02x}"
        yield entry
        start = end


def record_entry(layout, record, fields, cells, candidates):
    verdicts = [rule.judge(fields, cells) for rule in layout.rules]
    rivals = [c.score for c in candidates if c != record and c.start < record.end and record.start < c.end]
    return {
        "kind": "record", "offset": record.start, "size": len(cells), "layout": layout.name,
        "partial": None in cells, "score": record.score,
        "fields": {field.name: value_of(field, cells) for field in fields.values()},
        "reasons": [
            {"rule": rule.wording, "required": rule.is_required, "verdict": VERDICTS[verdict],
             "points": rule.points(fields, cells) if verdict else 0}
            for rule, verdict in zip(layout.rules, verdicts)
        ],
        "rivals": len(rivals), **({"best_rival_score": max(rivals)} if rivals else {}),
        "bytes": "".join("??" if cell is None else f"{cell:02x}" for cell in cells),
    }


# Returns the export's entries, and the number of candidates.
def export(layouts, memory, allows_partial):
    candidates = find_candidates(layouts, memory, allows_partial)
    entries, start = [], 0
    for record in choose(candidates, memory):
        layout = layouts[record.index]
        entries += stretches(memory, start, record.start)
        entries.append(record_entry(layout, record, *measure(layout, memory, record.start), candidates))
        start = record.end
    return entries + list(stretches(memory, start, len(memory))), len(candidates)


def counted(count, noun):
    return f"{count:,} {noun}{'s' * (count != 1)}"


# Yields the lines that tell a person what an entry of the export says. Its fields come as written.
def text_lines(entry, written_fields, memory):
    start, size, indent = entry["offset"], counted(entry["size"], "byte"), " " * 12
    offset = f"{start:#010x}  "
    if entry["kind"] == "missing":
        yield f"{offset}missing, {size}"
    elif entry["kind"] == "unexplained" and "fill" in entry and entry["size"] > 1:
        yield f"{offset}unexplained, {size}, all {entry['fill']}"
    elif entry["kind"] == "unexplained":
        preview = bytes(memory[start : start + min(entry["size"], 16)]).hex()
        yield f"{offset}unexplained, {size}: {preview}{'...' * (entry['size'] > 16)}"
    else:
        yield f"{offset}{'partial ' * entry['partial']}{entry['layout']}, {size}, score {entry['score']}"
        yield indent + " ".join(f"{name}={value}" for name, value in written_fields)
        for verdict in VERDICTS.values():
            rules = [
                "prefer " * (not reason["required"]) + reason["rule"] + f" (+{reason['points']})" * (verdict == "passed")
                for reason in entry["reasons"] if reason["verdict"] == verdict
            ]
            if rules:
                yield f"{indent}{verdict}: {'; '.join(rules)}"
        if entry["partial"]:
            yield f"{indent}bytes: {entry['bytes']}"
        if entry["rivals"]:
            yield f"{indent}chosen over {counted(entry['rivals'], 'candidate')}, scoring up to {entry['best_rival_score']}"


def summary(entries, candidate_count, capture_size):
    records = [entry for entry in entries if entry["kind"] == "record"]
    unexplained = sum(entry["size"] for entry in entries if entry["kind"] == "unexplained")
    return (
        f"{counted(len(records), 'record')} ({sum(record['partial'] for record in records)} partial) "
        f"from {counted(candidate_count, 'candidate')}, total score {sum(record['score'] for record in records):,}, "
        f"{unexplained:,} of {counted(capture_size, 'byte')} unexplained\n"
    )
