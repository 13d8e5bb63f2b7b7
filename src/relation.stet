// A relationship between the fields of one record, such as `low <= high`.

part proofs/relation

import ./capture
import ./checksum { Checksum }
import ./frame { Extent, Frame, Place }
import ./number { Number, NumberType }
import ./verdict { Verdict }

// An operator of a higher level binds more tightly.
pub table Operator | symbol: Str | level: Int | takes_floats: Bool {
  bit_or           | "|"         | 1          | false
  bit_xor          | "^"         | 2          | false
  bit_and          | "&"         | 3          | false
  shift_right      | ">>"        | 4          | false
  add              | "+"         | 5          | true
  subtract         | "-"         | 5          | true
  multiply         | "*"         | 6          | true
  divide           | "/"         | 6          | true
  remainder        | "%"         | 6          | false
}

pub table Comparator | symbol: Str {
  equal              | "=="
  unequal            | "!="
  less               | "<"
  at_most            | "<="
  greater            | ">"
  at_least           | ">="
}

// The parser only builds a term whose whole numbers are sure to fit in an i128.
pub type Term =
  | constant(Number)
  | field(Place, NumberType)
  | checksum(Checksum, Extent)
  | absolute(Term)
  | operation(Operator, Term, Term)

pub fn Term.names_field(self) -> Bool {
  match self {
    :field(_, _) => true
    :constant(_) | :checksum(_, _) => false
    :absolute(inner) => inner.names_field()
    :operation(_, left, right) => left.names_field() or right.names_field()
  }
}

pub data Comparison { left: Term, comparator: Comparator, right: Term }

// It holds if all the comparisons of any one alternative do.
pub data Relation { alternatives: List<List<Comparison>> }

pub spec fn Relation.meaning(self, frame: Frame) -> Verdict {
  holds = any comparisons in @alternatives {
    every comparison in comparisons { comparison.meaning(frame) == :passed }
  }

  is_ruled_out = every comparisons in @alternatives {
    any comparison in comparisons { comparison.meaning(frame) == :failed }
  }

  if holds { :passed } else if is_ruled_out { :failed } else { :untested }
}

pub inline fn Relation.verdict(self, frame: Frame) -> Verdict {
  claim result == @meaning(frame)

  var verdict = Verdict.failed
  for comparisons in @alternatives {
    match verdict_of_all(comparisons, frame) {
      :passed => return :passed
      :untested => verdict = :untested
      :failed => {}
    }
  }

  verdict
}

fn verdict_of_all(comparisons: [Comparison], frame: Frame) -> Verdict {
  claim (result == :passed)
    == every comparison in comparisons { comparison.meaning(frame) == :passed }
  claim (result == :failed)
    == any comparison in comparisons { comparison.meaning(frame) == :failed }

  var verdict = Verdict.passed
  for comparison in comparisons {
    match comparison.verdict(frame) {
      :failed => return :failed
      :untested => verdict = :untested
      :passed => {}
    }
  }

  verdict
}

// A term is undefined if it divides by zero, shifts by a negative count or isn't a number (NaN).
// No comparison with it holds.
pub type Outcome = known(Number) | missing | undefined

fn Comparison.verdict(self, frame: Frame) -> Verdict {
  claim result == @meaning(frame)

  holds = match (@left.evaluate(frame), @right.evaluate(frame)) {
    (:undefined, _) | (_, :undefined) => false
    (:missing, _) | (_, :missing) => return :untested
    (:known(:whole(a)), :known(:whole(b))) => @comparator.accepts(a < b, a == b)
    (:known(a), :known(b)) => @comparator.accepts(as_real(a) < as_real(b), as_real(a) == as_real(b))
  }

  if holds { :passed } else { :failed }
}

fn Comparator.accepts(self, is_less: Bool, is_equal: Bool) -> Bool {
  match self {
    :equal => is_equal
    :unequal => not is_equal
    :less => is_less
    :at_most => is_less or is_equal
    :greater => not is_less and not is_equal
    :at_least => not is_less
  }
}

pub fn Term.evaluate(self, frame: Frame) -> Outcome {
  claim if frame.window.is_complete() { result is not :missing }
  claim identical(result, @meaning(frame))

  match self {
    :constant(number) => :known(number)
    :field(place, number) => {
      at = frame.locate(place) else return :missing
      known(number.decode(frame.window.read(at, number.size) else return :missing))
    }
    :checksum(kind, extent) => {
      bytes = frame.read(extent) else return :missing
      :known(:whole(i128(kind.compute(bytes))))
    }
    :absolute(inner) => match inner.evaluate(frame) {
      :known(:whole(a)) => :known(:whole(a.abs()))
      :known(:real(a)) => :known(:real(a.abs()))
      other => other
    }
    :operation(operator, left, right) => match (left.evaluate(frame), right.evaluate(frame)) {
      (:undefined, _) | (_, :undefined) => :undefined
      (:missing, _) | (_, :missing) => :missing
      (:known(:whole(a)), :known(:whole(b))) => operator.on_wholes(a, b)
      (:known(a), :known(b)) => operator.on_reals(as_real(a), as_real(b))
    }
  }
}

fn known(number: Number) -> Outcome {
  if number is :real(real) and real.is_nan() { :undefined } else { :known(number) }
}

fn as_real(number: Number) -> F64 {
  match number {
    :whole(whole) => F64(whole)
    :real(real) => real
  }
}

fn Operator.on_wholes(self, a: i128, b: i128) -> Outcome {
  :known(:whole(match self {
    :bit_or => a | b
    :bit_xor => a ^ b
    :bit_and => a & b
    :shift_right if b < 0 => return :undefined
    :shift_right => a >> Int(min(b, 127))  // Only the sign is left by then.
    :add => a + b
    :subtract => a - b
    :multiply => a * b
    :divide | :remainder if b == 0 => return :undefined
    :divide => a.floor_div(b)
    :remainder => a.floor_mod(b)
  }))
}

fn Operator.on_reals(self, a: F64, b: F64) -> Outcome {
  known(:real(match self {
    :add => a + b
    :subtract => a - b
    :multiply => a * b
    :divide if b == 0.0 => return :undefined
    :divide => a / b
    :bit_or | :bit_xor | :bit_and | :shift_right | :remainder => {
      panic("the parser keeps floats from this operator")
    }
  }))
}
