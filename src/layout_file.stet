// Reads the owner's layouts. README.md describes their language.

import codec
import ./field { Field, FieldKind }
import ./frame { Extent, Place }
import ./judge { Test }
import ./layout { Layout }
import ./number { Interval, Legal, NumberType, Width }
import ./relation { Operator }
import ./relation_parser
import ./rule { Points, Rule }
import ./schedule { RecordSize }
import ./sizing { Sizing, VaryingField, max_record_size }
import ./tokens { Mistake, Tokens, mistake }

pub data LayoutError { line: Int, message: Text }

// These keep a candidate small.
const max_layouts = 65_536
const max_points = 4_294_967_295

// What a partial record needs unless its layout says. Random bytes earn it once in 65,536 tries.
const usual_partial_needs = 16

// A layout whose lines are still being read.
data Draft {
  name: Text,
  line: Int,
  fixed_size: u16 = 0,  // Of all the fields that don't vary.
  head_size: u16 = 0,
  varying: List<VaryingField> = [],
  fields: Map<Text, Field> = Map(),
  rules: List<Rule> = [],
  least_points: u32 = 0,  // The least that a record earns by passing all the rules.
  partial_needs: u32? = none,
}

pub fn parse(text: Str) -> List<Layout> {
  var drafts = List<Draft>(), names = Set<Text>()
  for index, line in text.trim_prefix("\u{feff}").lines() {
    read_line(line, index + 1, edit drafts, edit names) catch Mistake { message } {
      fail LayoutError { line: index + 1, message }
    }
  }

  if drafts.is_empty() {
    fail LayoutError { line: 1, message: "there's no 'record NAME' line" }
  }

  drafts.map(draft => {
    draft.finish() catch Mistake { message } { fail LayoutError { line: draft.line, message } }
  })
}

fn read_line(line: Str, line_number: Int, edit drafts: List<Draft>, edit names: Set<Text>) {
  var words = Tokens.new(line)
  if words.remaining() == 0 { return }

  is_field = words.peek(1) == ":"
  if not is_field and words.eat("record") {
    name = words.name()
    if names.has(name) { fail mistake("there's already a record {name}") }
    if drafts.size == max_layouts { fail mistake("there are more than {max_layouts} layouts") }
    names.add(name)
    drafts.push(Draft { name, line: line_number })
  } else {
    edit draft = drafts.last() else fail words.unexpected("'record NAME'")
    if is_field { draft.read_field(edit words) } else { draft.read_statement(edit words) }
  }

  words.finish()
}

fn Draft.read_field(edit self, edit words: Tokens) {
  name = words.name()
  if @fields.has(name) { fail mistake("there's already a field {name}") }
  words.insist(":")

  if words.eat("marker") {
    from = words.position
    expected = read_marker(edit words)
    at = @add_field(name, :marker, expected.size).start
    points = Points.in_all(u32(8 * expected.size))
    @add_rule(edit words, "{name} is {words.since(from)}", :marker(at, expected), points)
  } else if words.eat("text") {
    extent = @read_sized_field(edit words, name, :text)
    @add_rule(edit words, "{name} is text", :text(extent), :per_item(1))
  } else if words.eat("bytes") {
    _ = @read_sized_field(edit words, name, :bytes)
  } else {
    number_type = NumberType.from_name(words.peek())
      else fail words.unexpected("a type, such as u8, i16le, f32be, marker, text or bytes")
    _ = words.next("a type")
    if words.eat("[") {
      _ = @read_sized_field(edit words, name, :list(number_type), number_type.size)
      words.insist("]")
    } else {
      _ = @add_field(name, :number(number_type), number_type.size)
    }

    if words.peek() == "in" { @read_ranges(edit words, name, is_required: true) }
  }
}

// Where the next field begins.
fn Draft.place(self) -> Place {
  Place { section: u32(@varying.size), at: @varying.last()?.trailing else @head_size }
}

fn Draft.add_field(edit self, name: Str, kind: FieldKind, size: Int) -> Extent {
  start = @place()
  @fixed_size = u16.of(Int(@fixed_size) + size)
    else fail mistake("a record has at most {max_record_size} bytes")
  if edit @varying.last() is some(last) {
    last.trailing += u16(size)
  } else {
    @head_size += u16(size)
  }

  @end_field(name, kind, start)
}

// Reads a size, and adds a field of that many items.
fn Draft.read_sized_field(
  edit self,
  edit words: Tokens,
  name: Str,
  kind: FieldKind,
  width: Width = 1,
) -> Extent {
  if not is_at_term(words) {
    return @add_field(name, kind, words.count("a size", max_record_size) * width)
  }

  start = @place()

  // allow(slow-guard): it goes once through a term of at most 1,000 tokens.
  @varying.push(VaryingField { count: relation_parser.parse_size(edit words, @fields), width })
  @end_field(name, kind, start)
}

// Whether what comes next is a term, and more than a plain number.
fn is_at_term(words: Tokens) -> Bool {
  words.peek().get(0) is some('a'..='z' | 'A'..='Z' | '_' | '(' | '-')
    or Operator.all.any(operator => operator.symbol == words.peek(1))
}

fn Draft.end_field(edit self, name: Str, kind: FieldKind, start: Place) -> Extent {
  extent = Extent { start, end: @place() }
  @fields[name] = Field { name, extent, kind }
  extent
}

// A marker is written as bytes in hex, quoted texts or both.
fn read_marker(edit words: Tokens) -> List<u8> {
  wanted = "bytes in hex, such as a5 5a, or a quoted text"
  var bytes = List<u8>()
  while bytes.is_empty() or (words.remaining() > 0 and words.peek() != "score") {
    word = words.peek()
    if word.starts_with("\"") {
      bytes.extend(word.bytes[1..word.size - 1])
    } else {
      bytes.append(codec.from_hex(word) else fail words.unexpected(wanted))
    }

    _ = words.next(wanted)
  }

  bytes
}

fn Draft.read_statement(edit self, edit words: Tokens) {
  if words.eat("partial") {
    if @partial_needs is not none { fail mistake("'partial needs' is given twice") }
    words.insist("needs")
    @partial_needs = u32(words.count("points", max_points))
    return
  }

  is_required = words.eat("require")
  if not is_required and not words.eat("prefer") {
    fail words.unexpected("'NAME: TYPE', 'require', 'prefer', 'partial needs' or 'record'")
  }

  if words.peek(1) == "in" {
    name = words.name()
    @read_ranges(edit words, name, is_required)
  } else {
    from = words.position
    (condition, points) = relation_parser.parse(edit words, @fields)
    wording = copy words.since(from)
    @add_rule(edit words, wording, :relation(condition), :in_all(u32(points)), is_required)
  }
}

fn Draft.read_ranges(edit self, edit words: Tokens, name: Str, is_required: Bool) {
  field = @fields.get(name) else fail mistake("no field {name} is declared above")
  number_type = match field.kind {
    :number(stored) | :list(stored) => stored
    :marker | :text | :bytes => fail mistake("{name} isn't a number")
  }

  from = words.position
  words.insist("in")
  var allowed = List<Interval>()
  loop {
    low = read_bound(edit words)
    high = if words.eat("..") { read_bound(edit words) } else { low }
    intervals = number_type.intervals(low, high) catch problem {
      fail match problem {
        :not_a_value(bound) => mistake("{name} can't hold {bound}")
        :backwards => mistake("the range {low}..{high} runs backwards")
      }
    }

    allowed.append(intervals)
    if not words.eat(",") { break }
  }

  legal = Legal.new(number_type, allowed)
  bits = u32(max(legal.bits_of_evidence(), 1))
  (test, points): (Test, Points) = if field.kind is :list(_) {
    (:list(field.extent, legal), :per_item(bits))
  } else {
    (:range(field.extent.start, legal), :in_all(bits))
  }

  @add_rule(edit words, "{name} {words.since(from)}", test, points, is_required)
}

fn read_bound(edit words: Tokens) -> Text {
  sign = if words.eat("-") { "-" } else { "" }
  bound = "{sign}{words.next("a number")}"

  // Read as two numbers, 1,000 would silently change the range.
  if words.is_at_thousands_comma() {
    written = "{bound},{words.peek(1)}"
    fail mistake("{written} could be one number or two: drop the comma, or put a space after it")
  }

  bound
}

// Adds a rule. A score at the end of its line replaces all of its usual points.
fn Draft.add_rule(
  edit self,
  edit words: Tokens,
  take wording: Text,
  take test: Test,
  usual: Points,
  is_required: Bool = true,
) {
  points: Points = if words.eat("score") {
    :in_all(u32(words.count("a score", max_points)))
  } else {
    usual
  }

  rule = Rule { wording, test, is_required, points }
  @least_points = u32.of(Int(@least_points) + rule.least_points())
    else fail mistake("a record's scores add up to more than {max_points}")
  @rules.push(rule)
}

fn Draft.finish(self) -> Layout {
  head_size = RecordSize.of(@head_size) else fail mistake("{@name} has no fields")

  // A varying text or list may be empty, and then its rule is no evidence. A fixed text counts at
  // its full size.
  required = @rules.sum(rule => if rule.is_required and not rule.test.is_varying() {
    rule.most_points()
  } else {
    0
  })

  if not @rules.any(rule => rule.is_required) {
    fail mistake("{@name} has no required rule, so any bytes would fit it")
  }

  if required == 0 {
    fail mistake("{@name} needs a required rule that isn't on a varying text or list")
  }

  partial_needs = @partial_needs else u32(min(usual_partial_needs, required.ceil_div(2)))
  sizing = Sizing { head_size, varying: @varying }
  Layout { name: @name, sizing, fields: @fields.values(), rules: @rules, partial_needs }
}
