// What a comparison means, and why its verdict never rests on a missing byte. The checksums, and
// the decoding and arithmetic of floats, are the program's own, so those are left to tests.

part of relation

spec fn Comparison.meaning(self, frame: Frame) -> Verdict {
  (left, right) = (@left.meaning(frame), @right.meaning(frame))
  if left is :undefined or right is :undefined { return :failed }
  (:known(a), :known(b)) = (left, right) else return :untested
  (is_less, is_equal) = match (a, b) {
    (:whole(x), :whole(y)) => (x < y, x == y)
    else => (as_real(a) < as_real(b), as_real(a) == as_real(b))
  }

  holds = if is_less {
    @comparator is :less | :at_most | :unequal
  } else if is_equal {
    @comparator is :at_most | :equal | :at_least
  } else {
    @comparator is :greater | :at_least | :unequal
  }

  if holds { :passed } else { :failed }
}

pub spec fn Term.meaning(self, frame: Frame) -> Outcome {
  match self {
    :constant(number) => :known(number)
    :field(place, number) => {
      at = frame.offset_of(place) else return :missing
      if not frame.window.has(at, number.size) { return :missing }
      known(number.decode(frame.window.bytes(at, number.size)))
    }
    :checksum(kind, extent) => {
      (at, size) = frame.span_of(extent) else return :missing
      if not frame.window.has(at, size) { return :missing }
      exactly(kind.compute(frame.window.bytes(at, size)))
    }
    :absolute(inner) => match inner.meaning(frame) {
      :known(:whole(a)) => exactly(max(a, -a))
      :known(:real(a)) => :known(:real(a.abs()))
      other => other
    }
    :operation(operator, left, right) => match (left.meaning(frame), right.meaning(frame)) {
      (:undefined, _) | (_, :undefined) => :undefined
      (:missing, _) | (_, :missing) => :missing
      (:known(:whole(a)), :known(:whole(b))) => operator.meaning(a, b)
      (:known(a), :known(b)) if operator.takes_floats => operator.on_reals(as_real(a), as_real(b))
      else => :undefined
    }
  }
}

// The parser refuses a term that could leave the range of an i128.
spec fn exactly(value: Int) -> Outcome {
  if -(1 << 127) <= value < 1 << 127 { :known(:whole(i128(value))) } else { :undefined }
}

spec fn Operator.meaning(self, a: i128, b: i128) -> Outcome {
  match self {
    :bit_or => exactly(a | b)
    :bit_xor => exactly(a ^ b)
    :bit_and => exactly(a & b)
    :shift_right => if b < 0 { :undefined } else { exactly(a >> min(b, 127)) }
    :add => exactly(a + b)
    :subtract => exactly(a - b)
    :multiply => exactly(a * b)
    :divide => if b == 0 { :undefined } else { exactly(Int(a).floor_div(Int(b))) }
    :remainder => if b == 0 { :undefined } else { exactly(Int(a).floor_mod(Int(b))) }
  }
}

pub proof fn no_relation_guesses(relation: Relation, damaged: Frame, whole: Frame) {
  require damaged.is_remnant_of(whole)
  claim relation.meaning(damaged) == :untested
    or relation.meaning(damaged) == relation.meaning(whole)

  prove every comparison: Comparison {
    comparison.meaning(damaged) == :untested
      or comparison.meaning(damaged) == comparison.meaning(whole)
  } by {
    no_term_guesses(comparison.left, damaged, whole)

    // The same goes for the other side.
    no_term_guesses(comparison.right, damaged, whole)
  }
}

pub proof fn no_term_guesses(term: Term, damaged: Frame, whole: Frame) {
  require damaged.is_remnant_of(whole)
  claim term.meaning(damaged) is :missing or identical(term.meaning(damaged), term.meaning(whole))

  match term {
    :constant(_) => {}
    :field(place, number) => if damaged.offset_of(place) is some(at) {
      capture.same_bytes(damaged.window, whole.window, at, number.size)
    }
    :checksum(_, extent) => if damaged.span_of(extent) is some((at, size)) {
      capture.same_bytes(damaged.window, whole.window, at, size)
    }
    :absolute(inner) => no_term_guesses(inner, damaged, whole)
    :operation(_, left, right) => {
      no_term_guesses(left, damaged, whole)
      no_term_guesses(right, damaged, whole)
    }
  }
}

pub proof fn lost_fields_give_no_value(term: Term, frame: Frame) {
  require every at: Int { frame.window.cell(at) is none }
  claim if term.names_field() { term.meaning(frame) is not :known(_) }

  match term {
    :constant(_) | :checksum(_, _) => {}
    :field(place, _) => if frame.offset_of(place) is some(at) {
      prove frame.window.cell(at) is none
    }
    :absolute(inner) => lost_fields_give_no_value(inner, frame)
    :operation(_, left, right) => {
      lost_fields_give_no_value(left, frame)
      lost_fields_give_no_value(right, frame)
    }
  }
}
