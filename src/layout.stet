// A record's layout, and how its rules together accept and score the bytes at one offset.

import ./field { Field }
import ./frame { Frame }
import ./memo { Memo }
import ./rule { Rule }
import ./sizing { Sizing }

// A partial record has to earn `partial_needs` points from required rules.
pub data Layout {
  name: Text,
  sizing: Sizing,
  fields: List<Field>,
  rules: List<Rule>,
  partial_needs: u32,
}

// Whether the frame can be such a record.
pub spec fn Layout.fits(self, frame: Frame) -> Bool {
  if @points(frame) > 4_294_967_295 { return false }
  if frame.window.is_complete() {
    return every rule in @rules { not rule.is_required or rule.test.meaning(frame) == :passed }
  }

  (every rule in @rules { not rule.is_required or rule.test.meaning(frame) != :failed })
    and @rules.sum(rule => rule.evidence(frame)) >= @partial_needs
    and frame.window.is_varied()
}

pub spec fn Layout.points(self, frame: Frame) -> Int { @rules.sum(rule => rule.earned(frame)) }

// Returns the points of the rules that pass, or none if this can't be such a record. It stops at
// the first required rule that fails, so the order of the rules changes only its speed.
pub inline fn Layout.score(self, frame: Frame, edit memo: Memo) -> u32? {
  proved require memo.serves(@rules, frame.window)
  claim (result is not none) == @fits(frame)
  claim if result is some(total) { total == @points(frame) }

  // No record breaks a required rule.
  claim if result is not none {
    every rule in @rules { not rule.is_required or rule.test.meaning(frame) != :failed }
  }

  // A complete record is accepted exactly when it passes them all, and is within the limit on
  // points.
  claim if frame.window.is_complete() {
    (result is not none)
      == (@points(frame) <= 4_294_967_295
        and every rule in @rules { not rule.is_required or rule.test.meaning(frame) == :passed })
  }

  // Only a rule that passed earns points.
  claim if result is some(total) {
    total
      == @rules.sum(rule => if rule.test.meaning(frame) == :passed { rule.worth(frame) } else { 0 })
  }

  var score = 0, required_points = 0
  for index, rule in @rules {
    invariant memo.serves(@rules, frame.window)
    invariant score == @rules[..index].sum(done => done.earned(frame))
    invariant required_points == @rules[..index].sum(done => done.evidence(frame))
    invariant every done in @rules[..index] {
      not done.is_required or done.test.meaning(frame) != :failed
    }

    verdict = memo.verdict(index, frame)
    if verdict is :failed and rule.is_required { return none }
    if verdict is :passed {
      points = rule.points_in(frame)
      score += points
      if rule.is_required { required_points += points }
    }
  }

  // A few bytes pass a few rules by chance, and blank memory passes many.
  if not frame.window.is_complete()
      and (required_points < @partial_needs or frame.window.is_blank()) {
    return none
  }

  u32.of(score)
}
