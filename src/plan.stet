// Orders a layout's tests, so that those which reject the most offsets for their cost run first.
// That's measured on a sample of the capture, since a marker of ff ff rejects nothing in erased
// flash.

import random
import ./capture { Capture, Window }
import ./clue { Clue }
import ./frame { Frame }
import ./head
import ./judge { Test }
import ./layout { Layout }
import ./memo
import ./relation { Term }
import ./rule { Rule }
import ./sieve { Probe }

const max_samples = 1024

// Guesses at the work that varying fields take, in reads of one number. A text or a list stops at
// its first bad item, but a checksum reads every byte.
const steps_to_measure = 3
const varying_items_steps = 8
const varying_checksum_steps = 256

// The layout is the owner's, with its rules in the order to test them. The first `early_count`
// of them need only a little of the head, and are tried before any size is worked out.
pub data Plan { layout: Layout, probes: List<Probe>, clues: List<Clue>, early_count: Size }

// Whether the plan's copy accepts and scores just what the owner's layout does.
pub spec fn Plan.judges_as(self, layout: Layout) -> Bool {
  identical(@layout.sizing, layout.sizing) and every frame: Frame {
    @layout.fits(frame) == layout.fits(frame) and @layout.points(frame) == layout.points(frame)
  }
}

// Whether its clues and probes only rule out offsets where the layout doesn't fit.
pub spec fn Plan.loses_no_record(self) -> Bool {
  clue.describe(@clues, @layout.rules, @layout.sizing)
    and every probe in @probes { probe.spares(@layout) }
}

pub fn Plan.new(layout: Layout, capture: Capture) -> Plan {
  claim is_permutation(result.layout.rules, layout.rules)
  claim result.judges_as(layout)
  claim every probe in result.probes { probe.spares(layout) }
  claim clue.describe(result.clues, result.layout.rules, layout.sizing)

  windows = sample(capture, layout.sizing.head_size)
  heads = windows.map(window => Frame { window })
  frames = measure_survivors(layout, heads, capture)
  ranked = layout.rules.map(rule => (rejections_per_step(rule, layout, heads, frames), rule))
  rules = ranked.sorted_by(entry => -entry.0).map(entry => entry.1)
  early_count = rules.find_where(rule => not can_run_early(rule, layout)) else rules.size
  clues = clue.of_rules(rules, layout.sizing)
  Plan {
    layout: Layout { ..layout, rules },
    probes: best_probes(layout, windows),
    clues,
    early_count,
  }
}

// Whether one of the early rules fails.
pub inline fn Plan.rejects(self, head: Frame) -> Bool {
  claim every frame: Frame {
    if result and head.is_remnant_of(frame) { not @layout.fits(frame) }
  } by {
    if head.is_remnant_of(frame) {
      prove every rule in @layout.rules {
        if rule.test.meaning(head) == :failed { rule.test.meaning(frame) == :failed }
      } by {
        judge.no_test_guesses(rule.test, head, frame)
      }
    }
  }

  @layout.rules[..@early_count].any(rule => rule.is_required and rule.test.verdict(head) is :failed)
}

// The offsets are scattered, because a fixed stride could fall in step with the records.
fn sample(capture: Capture, size: Size) -> List<Window> {
  var rng = random.new(1), windows = List<Window>()
  for _ in 0..min(capture.size() / 4, max_samples) {
    window = capture.window(rng.below(capture.size()), size)
    if window.is_complete() { windows.push(window) }
  }

  windows
}

// Returns the whole frames of those heads that break no required rule.
fn measure_survivors(layout: Layout, heads: [Frame], capture: Capture) -> List<Frame> {
  if layout.sizing.is_fixed() { return [] }
  var screens = List<read Test>()
  for rule in layout.rules {
    if screens_head(rule, layout) { screens.push(rule.test) }
  }

  heads
    .filter(frame => not screens.any(test => test.verdict(frame) is :failed))
    .filter_map(frame => layout.sizing.measure(capture, frame.window.span.start))
}

// The early rules are judged with no memo, so a long text or list is left until the record is
// scored.
fn can_run_early(rule: Rule, layout: Layout) -> Bool {
  is_long = rule.test.items() is some((extent, _))
    and extent.fixed_size() is some(size)
    and size >= memo.long_size
  not is_long and screens_head(rule, layout)
}

fn screens_head(rule: Rule, layout: Layout) -> Bool {
  rule.is_required and is_in_head(rule.test, layout)
}

fn is_in_head(test: Test, layout: Layout) -> Bool {
  not head.needs_of(test, layout.sizing.head_size).has(:first_size)
}

// A required rule starts with one rejection, so that where the sample is silent the quicker wins.
fn rejections_per_step(rule: Rule, layout: Layout, heads: [Frame], frames: [Frame]) -> F64 {
  if not rule.is_required { return 0.0 }
  (samples, extra_steps) = if is_in_head(rule.test, layout) {
    (heads, 0)
  } else {
    (frames, steps_to_measure)
  }

  rejections = 1 + samples.count(frame => rule.test.verdict(frame) is :failed)
  F64(rejections) / F64(extra_steps + steps(rule.test))
}

// Roughly the most work that a test can take, in reads of one number.
fn steps(test: Test) -> Int {
  match test {
    :range(_, _) => 1
    :marker(_, expected) => steps_to_read(expected.size)
    :text(extent) => extent.fixed_size().map(steps_to_read) else varying_items_steps
    :list(extent, legal) =>
      extent.fixed_size().map(size => size / legal.number.size) else varying_items_steps
    :relation(condition) => condition.alternatives.sum(comparisons => {
      comparisons.sum(comparison => term_steps(comparison.left) + term_steps(comparison.right))
    })
  }
}

fn term_steps(term: Term) -> Int {
  match term {
    :constant(_) | :field(_, _) => 1
    :checksum(_, extent) => 1 + (extent.fixed_size().map(steps_to_read) else varying_checksum_steps)
    :absolute(inner) => 1 + term_steps(inner)
    :operation(_, left, right) => 1 + term_steps(left) + term_steps(right)
  }
}

fn steps_to_read(size: Size) -> Int { size.ceil_div(8) }

// Each rule keeps its best few, since a hole can take the bytes that another's would look at.
fn best_probes(layout: Layout, windows: [Window]) -> List<Probe> {
  claim every probe in result { probe.spares(layout) }

  // Every value starts as seen once, so that where the sample is silent the narrower probe wins.
  var seen = [1; 256]
  for window in windows { seen[window.byte(0) else panic("a sample is complete")] += 1 }

  var best = List<(Int, Probe)>()
  for index in 0..layout.rules.size {
    invariant every entry in best { entry.1.spares(layout) }

    ranked = sieve.probes_for(layout, index).map(probe => (passes(probe, seen), probe))
    best.extend(ranked.sorted_by(entry => entry.0).first_items(sieve.max_probes))
  }

  total = seen.sum()
  best.filter(entry => entry.0 < total).sorted_by(entry => entry.0).map(entry => entry.1)
}

// How many of the bytes that were seen get past the probe.
fn passes(probe: Probe, seen: [Int; 256]) -> Int {
  var total = 0
  for value, count in seen {
    if probe.allowed.has(u8(value)) { total += count }
  }

  total
}
