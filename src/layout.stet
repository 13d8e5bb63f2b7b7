// A record's layout, and how the bytes at one offset are judged and scored against it.

import ./capture { Window }
import ./number { Legal, Number, NumberType }
import ./relation { Relation }
import ./schedule { RecordSize }
import ./verdict { Verdict }

pub type FieldKind = number(NumberType) | marker | text | bytes
pub data Field { name: Text, at: u16, size: RecordSize, kind: FieldKind }

pub fn field_named(fields: [Field], name: Str) -> Field? {
  fields.first_where(field => field.name == name)
}

pub type Value = number(Number) | text(Str) | bytes([u8])

// Returns none if any of the field's bytes is missing. A text has to have passed its test.
pub fn Field.value(self, window: Window) -> Value? {
  bytes = try window.read(@at, @size)
  match @kind {
    :number(number_type) => :number(number_type.decode(bytes))
    :text => :text(bytes[..bytes.find_or_end(0)].utf8() else panic("a text field is ASCII"))
    :marker | :bytes => :bytes(bytes)
  }
}

pub type Test =
  | marker(at: u16, expected: List<u8>)
  | range(at: u16, legal: Legal)
  | text(at: u16, size: RecordSize)  // Printable ASCII, which may be padded with zeros.
  | relation(Relation)

// `wording` is how the rule is shown to the owner. A rule that isn't required only adds its points.
pub data Rule { wording: Text, test: Test, is_required: Bool, points: u32 }

// A partial record has to earn `partial_needs` points from required rules.
pub data Layout {
  name: Text,
  size: RecordSize,
  fields: List<Field>,
  rules: List<Rule>,
  partial_needs: u32,
}

pub fn Test.verdict(self, window: Window) -> Verdict {
  claim if window.is_complete() { result != :untested }

  match self {
    :marker(at, expected) => marker_verdict(window, at, expected)
    :text(at, size) => text_verdict(window, at, size)
    :relation(condition) => condition.verdict(window)
    :range(at, legal) => {
      bytes = window.read(at, legal.number.size) else return :untested
      if legal.accepts(bytes) { :passed } else { :failed }
    }
  }
}

fn marker_verdict(window: Window, at: u16, expected: [u8]) -> Verdict {
  var verdict = Verdict.passed
  for index, wanted in expected {
    match window.byte(Int(at) + index) {
      some(byte) => if byte != wanted { return :failed }
      none => verdict = :untested
    }
  }

  verdict
}

fn text_verdict(window: Window, at: u16, size: u16) -> Verdict {
  var verdict = Verdict.passed, has_ended = false
  for index in 0..Int(size) {
    match window.byte(Int(at) + index) {
      some(0) => has_ended = true
      some(byte) => if has_ended or not is_printable(byte) { return :failed }
      none => verdict = :untested
    }
  }

  verdict
}

pub fn is_printable(byte: u8) -> Bool { ' ' <= byte <= '~' }

// Returns the points of the rules that pass, or none if this can't be such a record. It stops at
// the first required rule that fails, so the order of the rules changes only its speed.
pub fn Layout.score(self, window: Window) -> u32? {
  // No record breaks a required rule.
  claim if result is not none {
    every rule in @rules { not rule.is_required or rule.test.verdict(window) != :failed }
  }

  // A complete record is accepted exactly when it passes them all.
  claim if window.is_complete() {
    (result is not none)
      == every rule in @rules { not rule.is_required or rule.test.verdict(window) == :passed }
  }

  // Only a rule that passed earns points.
  claim if result is some(total) {
    total == @rules.sum(rule => if rule.test.verdict(window) == :passed { rule.points } else { 0 })
  }

  var score = u32(0), required_points = u32(0)
  for rule in @rules {
    verdict = rule.test.verdict(window)
    if verdict is :failed and rule.is_required { return none }
    if verdict is :passed {
      score += rule.points
      if rule.is_required { required_points += rule.points }
    }
  }

  // A few bytes pass a few rules by chance, and blank memory passes many.
  if not window.is_complete() and (required_points < @partial_needs or window.fill() is not none) {
    return none
  }

  score
}
