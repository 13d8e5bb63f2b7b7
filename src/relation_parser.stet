// Reads a relationship or a field's size, and refuses one whose arithmetic could overflow.
//
//   relation    = alternative { "or" alternative }
//   alternative = chain { "and" chain }
//   chain       = term comparator term { comparator term }

import ./bounds { Bounds }
import ./checksum { Checksum }
import ./field { Field }
import ./frame { Extent }
import ./number
import ./relation { Comparator, Comparison, Operator, Relation, Term }
import ./tokens { Tokens, mistake }

// This bounds the depth of a term, and so the stack that reads and evaluates it.
const max_tokens = 1000

// A float has no bounds.
data Typed { term: Term, bounds: Bounds? }

// `narrowest` is the size in bits of the smallest field or checksum that has been named so far.
type Parser { fields: read Map<Text, Field>, narrowest: Int? = none, has_checksum: Bool = false }

// Returns the relation and its usual points.
pub fn parse(edit words: Tokens, fields: Map<Text, Field>) -> (Relation, Int) {
  if words.remaining() > max_tokens { fail mistake("a rule has at most {max_tokens} tokens") }

  var parser = Parser { fields }, alternatives = List<List<Comparison>>()
  loop {
    var comparisons = parser.read_chain(edit words)
    while words.eat("and") { comparisons.append(parser.read_chain(edit words)) }
    alternatives.push(comparisons)
    if not words.eat("or") { break }
  }

  narrowest = parser.narrowest else fail mistake("the rule names no field")
  points = match alternatives {
    [[Comparison { left, comparator: :equal, right }]] => {
      max(min(bits_kept(left, narrowest), bits_kept(right, narrowest)), 1)
    }
    else => 1
  }

  (Relation { alternatives }, points)
}

// Reads the term that gives a varying field its size.
pub fn parse_size(edit words: Tokens, fields: Map<Text, Field>) -> Term {
  if words.remaining_before("]") > max_tokens {
    fail mistake("a size has at most {max_tokens} tokens")
  }

  var parser = Parser { fields }
  size = parser.read_term(edit words)
  if size.bounds is none { fail mistake("a size can't use a float") }
  if parser.has_checksum { fail mistake("a size can't use a checksum") }
  if not size.term.names_field() {
    fail mistake("a size has to be a plain number, or name a field")
  }

  size.term
}

// Returns `most`, or less if a mask, a remainder or a shift leaves this side of an equation fewer
// bits than that.
fn bits_kept(side: Term, most: Int) -> Int {
  :operation(operator, left, right) = side else return most
  kept = match (operator, left, written_whole(right)) {
    (:bit_and, _, _) => min(mask_bits(left) else most, mask_bits(right) else most)
    (:remainder, _, some(divisor)) => max(divisor.bit_width() - 1, 0)
    (:shift_right, :field(_, stored), some(count)) => bits_left(stored.bits(), count)
    (:shift_right, :checksum(kind, _), some(count)) => bits_left(kind.bits, count)
    else => most
  }

  min(kept, most)
}

// A number with a minus sign has been read as a subtraction, so this leaves it out.
fn written_whole(term: Term) -> u64? {
  if term is :constant(:whole(whole)) { u64(whole) } else { none }
}

fn mask_bits(term: Term) -> Int? { written_whole(term)?.count_ones() }

fn bits_left(bits: Int, shift: u64) -> Int {
  if shift < bits { bits - Int(shift) } else { 0 }
}

fn Parser.read_chain(edit self, edit words: Tokens) -> List<Comparison> {
  from constants

  var comparisons = List<Comparison>(), left = @read_term(edit words).term
  while Comparator.all.first_where(each_one => each_one.symbol == words.peek()) is some(found) {
    words.insist(found.symbol)
    right = @read_term(edit words).term
    comparisons.push(Comparison { left, comparator: found, right })
    left = right
  }

  if comparisons.is_empty() { fail words.unexpected("a comparison, such as == or <") }
  comparisons
}

// Reads a term whose operators, outside parentheses, are all above this level.
fn Parser.read_term(edit self, edit words: Tokens, above: Int = 0) -> Typed {
  from constants

  var left = @read_operand(edit words)
  while Operator.all.first_where(each_one => each_one.symbol == words.peek()) is some(operator)
      and operator.level > above {
    words.insist(operator.symbol)
    left = combine(operator, left, @read_term(edit words, operator.level))
  }

  left
}

fn combine(operator: Operator, take left: Typed, take right: Typed) -> Typed {
  term = Term.operation(operator, left.term, right.term)
  (some(a), some(b)) = (left.bounds, right.bounds) else {
    if not operator.takes_floats { fail mistake("'{operator.symbol}' needs whole numbers") }
    return Typed { term, bounds: none }
  }

  within = bounds.of_operation(operator, a, b)
    else fail mistake("'{operator.symbol}' could give more than {bounds.max_bits} bits")
  Typed { term, bounds: within }
}

fn Parser.read_operand(edit self, edit words: Tokens) -> Typed {
  from constants

  if words.eat("-") {
    inner = @read_operand(edit words)
    return Typed {
      term: :operation(:subtract, :constant(:whole(0)), inner.term),
      bounds: inner.bounds?.negated(),
    }
  }

  if words.eat("(") {
    inner = @read_term(edit words)
    words.insist(")")
    return inner
  }

  if words.peek().get(0) is some(first) and first.is_digit() { return read_constant(edit words) }
  if words.peek(1) == "(" { return @read_call(edit words) }

  field = @read_field(edit words)
  :number(stored) = field.kind else fail mistake("{field.name} isn't a number")
  @note_width(stored.bits())
  term = Term.field(field.extent.start, stored)
  if stored.encoding is :float { return Typed { term, bounds: none } }
  Typed { term, bounds: Bounds.of_bits(stored.bits(), is_signed: stored.encoding is :signed) }
}

fn Parser.read_call(edit self, edit words: Tokens) -> Typed {
  from constants

  name = words.name()
  if name == "abs" {
    inner = @read_operand(edit words)
    return Typed { term: :absolute(inner.term), bounds: inner.bounds?.absolute() }
  }

  kind = Checksum.from_name(name) else fail mistake("there's no function {name}")
  words.insist("(")
  first = @read_field(edit words)
  last = if words.eat("..") { @read_field(edit words) } else { first }
  if last.extent.start < first.extent.start {
    fail mistake("{last.name} comes before {first.name}")
  }

  words.insist(")")

  @note_width(kind.bits)
  @has_checksum = true
  Typed {
    term: :checksum(kind, Extent { start: first.extent.start, end: last.extent.end }),
    bounds: Bounds.of_bits(kind.bits, is_signed: false),
  }
}

fn read_constant(edit words: Tokens) -> Typed {
  text = words.next("a number")
  if number.parse_whole(text) is some(whole) {
    return Typed { term: :constant(:whole(whole)), bounds: Bounds { low: whole, high: whole } }
  }

  if text.bytes.all(byte => byte.is_digit()) { fail mistake("{text} has more than 64 bits") }
  real = text.to_float() else fail mistake("{text} isn't a number")
  Typed { term: :constant(:real(real)), bounds: none }
}

fn Parser.read_field(self, edit words: Tokens) -> Field {
  name = words.name()
  @fields.get(name) else fail mistake("no field {name} is declared above")
}

fn Parser.note_width(edit self, bits: Int) { @narrowest = min(@narrowest else bits, bits) }
