// Splits one line of a layout file into words, numbers, quoted texts and symbols.

import ./number

// What's wrong with a line, in words for its author.
pub data Mistake { message: Text }

pub fn mistake(take message: Text) -> Mistake { Mistake { message } }

data Token { start: Size, end: Size }

pub type Tokens { line: Str, items: List<Token>, pub readonly position: Size = 0 }

const blanks = ascii_set(" \t")
const digits = ascii_set("0123456789")
const word_bytes = ascii_set_where(c => c is 'a'..='z' | 'A'..='Z' | '0'..='9' | '_')
const long_symbols: List<Text> = ["..", "==", "!=", "<=", ">=", ">>"]

pub fn Tokens.new(line: Str) -> Tokens {
  var items = List<Token>(), start = line.skip(0, blanks)
  while start < line.size and line[start] != '#' {
    end = start + token_size(line.bytes[start..])
    items.push(Token { start, end })
    start = line.skip(end, blanks)
  }

  Tokens { line, items }
}

fn token_size(rest: [u8]) -> Size {
  if rest[0] == '"' {
    size = 2 + (rest[1..].find('"') else fail mistake("a quote isn't closed"))

    // Its author most likely meant an escape, and the marker would silently find nothing.
    if rest[..size].has('\\') {
      fail mistake("a quoted marker can't hold a backslash: write such bytes in hex, as 0d 0a")
    }

    return size
  }

  if rest[0].is_digit() { return number_size(rest) }
  if word_bytes.has(rest[0]) { return rest.skip(0, word_bytes) }
  if not ('!' <= rest[0] <= '~') {
    fail mistake("only ASCII can be used outside quotes and comments")
  }

  if long_symbols.any(symbol => rest.starts_with(symbol)) { 2 } else { 1 }
}

// A number goes on past a point or an exponent's sign, as in 1.5e-3, but not past the dots of 1..5.
fn number_size(rest: [u8]) -> Size {
  var end = rest.skip(0, word_bytes)
  while end + 1 < rest.size and rest[end + 1].is_digit() and not rest.starts_with("0x") {
    is_exponent = rest[end] is '+' | '-' and rest[end - 1] is 'e' | 'E'
    if rest[end] != '.' and not is_exponent { break }
    end = rest.skip(end + 1, word_bytes)
  }

  end
}

pub fn Tokens.remaining(self) -> Int { @items.size - @position }

// Counts the tokens that are left before this one, or before the end of the line.
pub fn Tokens.remaining_before(self, token: Str) -> Int {
  var count = 0
  while count < @remaining() and @peek(count) != token { count += 1 }
  count
}

// Returns a token that's still to come, or "" past the end of the line.
pub fn Tokens.peek(self, ahead: Size = 0) -> Str {
  token = @items.get(@position + ahead) else return ""
  @line[token.start..token.end]
}

pub fn Tokens.next(edit self, wanted: Str) -> Text {
  if @remaining() == 0 { fail @unexpected(wanted) }
  token = copy @peek()
  @position += 1
  token
}

pub fn Tokens.eat(edit self, token: Str) -> Bool {
  if @peek() != token { return false }
  @position += 1
  true
}

pub fn Tokens.insist(edit self, token: Str) {
  if not @eat(token) { fail @unexpected("'{token}'") }
}

pub fn Tokens.name(edit self) -> Text {
  if not (@peek().get(0) is some(first) and (first.is_letter() or first == '_')) {
    fail @unexpected("a name")
  }

  @next("a name")
}

// Reads a whole number from 1 to `most`.
pub fn Tokens.count(edit self, what: Str, most: Int) -> Int {
  if number.parse_whole(@peek()) is some(value) and 1 <= value <= most {
    @position += 1
    return Int(value)
  }

  fail @unexpected("{what} from 1 to {most}")
}

// Whether the next token is a comma with a digit just before it, and exactly three just after it.
pub fn Tokens.is_at_thousands_comma(self) -> Bool {
  if @peek() != "," { return false }
  at = @items[@position].start
  at > 0 and @line[at - 1].is_digit() and @line.skip(at + 1, digits) == at + 4
}

pub fn Tokens.finish(self) {
  if @remaining() > 0 { fail @unexpected("the end of the line") }
}

// Returns what has been read since that position, as it was written.
pub fn Tokens.since(self, position: Size) -> Str {
  require position < @position

  @line[@items[position].start..@items[@position - 1].end]
}

pub fn Tokens.unexpected(self, wanted: Str) -> Mistake {
  found = if @remaining() == 0 { "the line ends" } else { "found '{@peek()}'" }
  mistake("expected {wanted}, but {found}")
}
