// Orders a layout's tests, so that those which reject the most offsets for their cost run first.
// That's measured on a sample of the capture, since a marker of ff ff rejects nothing in erased
// flash.

import random
import ./capture { Capture, Window }
import ./frame { Extent, Frame }
import ./layout { Layout, Rule, Test }
import ./relation { Term }
import ./sieve { Probe }
import ./sizing

const max_samples = 1024

// By then nearly all that's left are real records, which further probes would only slow down.
const max_probes = 8

// The layout is the owner's, with its rules in the order to test them.
pub data Plan { layout: Layout, probes: List<Probe> }

// Whether the plan's copy accepts and scores just what the owner's layout does.
pub spec fn Plan.judges_as(self, layout: Layout) -> Bool {
  identical(@layout.sizing, layout.sizing) and every frame: Frame {
    @layout.fits(frame) == layout.fits(frame) and @layout.points(frame) == layout.points(frame)
  }
}

pub fn Plan.new(layout: Layout, capture: Capture) -> Plan {
  claim is_permutation(result.layout.rules, layout.rules)
  claim result.judges_as(layout)
  claim every probe in result.probes { probe.spares(layout) }

  windows = sample(capture, layout.sizing.head_size)
  frames = windows.filter_map(window => layout.sizing.measure(capture, window.span.start))
  ranked = layout.rules.map(rule => (rejections_per_step(rule, frames), rule))
  rules = ranked.sorted_by(entry => -entry.0).map(entry => entry.1)
  Plan { layout: Layout { ..layout, rules }, probes: best_probes(layout, windows) }
}

// The offsets are scattered, because a fixed stride could fall in step with the records.
fn sample(capture: Capture, size: Size) -> List<Window> {
  var rng = random.new(1), windows = List<Window>()
  for _ in 0..min(capture.size() / 4, max_samples) {
    window = capture.window(rng.below(capture.size()), size)
    if window.is_complete() { windows.push(window) }
  }

  windows
}

// A required rule starts with one rejection, so that where the sample is silent the quicker wins.
fn rejections_per_step(rule: Rule, frames: [Frame]) -> F64 {
  if not rule.is_required { return 0.0 }
  rejections = 1 + frames.count(frame => rule.test.verdict(frame) is :failed)
  F64(rejections) / F64(steps(rule.test))
}

// Roughly the most work that a test can take, in reads of one number.
fn steps(test: Test) -> Int {
  match test {
    :range(_, _) => 1
    :marker(_, expected) => steps_to_read(expected.size)
    :text(extent) | :list(extent, _) => steps_to_read(most_bytes(extent))
    :relation(condition) => condition.alternatives.sum(comparisons => {
      comparisons.sum(comparison => term_steps(comparison.left) + term_steps(comparison.right))
    })
  }
}

fn term_steps(term: Term) -> Int {
  match term {
    :constant(_) | :field(_, _) => 1
    :checksum(_, extent) => 1 + steps_to_read(most_bytes(extent))
    :absolute(inner) => 1 + term_steps(inner)
    :operation(_, left, right) => 1 + term_steps(left) + term_steps(right)
  }
}

fn most_bytes(extent: Extent) -> Size { extent.fixed_size() else sizing.max_record_size }

fn steps_to_read(size: Size) -> Int { size.ceil_div(8) }

fn best_probes(layout: Layout, windows: [Window]) -> List<Probe> {
  claim every probe in result { probe.spares(layout) }

  // Every value starts as seen once, so that where the sample is silent the narrower probe wins.
  var seen = [1; 256]
  for window in windows { seen[window.byte(0) else panic("a sample is complete")] += 1 }

  var ranked = List<(Int, Probe)>()
  for probe in sieve.probes_for(layout) {
    invariant every entry in ranked { entry.1.spares(layout) }

    var passes = 0
    for value, count in seen {
      if probe.allowed.has(u8(value)) { passes += count }
    }

    if passes < seen.sum() { ranked.push((passes, probe)) }
  }

  ranked.sorted_by(entry => entry.0).first_items(max_probes).map(entry => entry.1)
}
