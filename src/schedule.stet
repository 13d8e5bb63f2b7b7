// Weighted interval scheduling: of candidates that may overlap, chooses the set that doesn't and
// has the highest total score.

part proofs/schedule

import ./capture { Capture, Offset }

// A place where a layout fits. It starts before offset 0 if the capture begins inside it. A capture
// can have a candidate at every byte, so this is kept to 16 bytes.
pub data Candidate { start: Offset, size: RecordSize, layout: u16, score: u32 }

pub type RecordSize = u16 where it > 0

pub fn Candidate.end(self) -> Int { @start + Int(@size) }

// Whether each record ends before any later one starts.
pub spec fn are_apart(records: [Candidate]) -> Bool {
  every j in 0..records.size {
    every i in 0..j { records[i].start + records[i].size <= records[j].start }
  }
}

pub spec fn total(records: [Candidate]) -> Int { records.sum(record => record.score) }

pub spec fn overlaps_any(candidate: Candidate, records: [Candidate]) -> Bool {
  any record in records {
    record.start < candidate.end() and candidate.start < record.end()
  }
}

// The owner's rule for two choices with the same total. Their records are compared from the last
// one backwards, and the first two that differ decide.
pub spec fn wins_tie(records: [Candidate], other: [Candidate], capture: Capture) -> Bool {
  any shared in 0..min(records.size, other.size) {
    records[records.size - shared..] == other[other.size - shared..]
      and is_preferred(records[records.size - shared - 1], other[other.size - shared - 1], capture)
  }
}

spec fn is_preferred(a: Candidate, b: Candidate, capture: Capture) -> Bool {
  if is_all_there(a, capture) != is_all_there(b, capture) { return is_all_there(a, capture) }
  if a.start != b.start { return a.start > b.start }
  if a.size != b.size { return a.size < b.size }
  a.layout < b.layout
}

spec fn is_all_there(record: Candidate, capture: Capture) -> Bool {
  every offset in record.start..record.end() { capture.cell(offset) is not none }
}

// Returns the chosen candidates in order. The capture only settles ties.
pub fn choose(candidates: [Candidate], capture: Capture) -> List<Candidate> {
  require every i in 1..candidates.size { candidates[i - 1].end() <= candidates[i].end() }

  claim are_apart(result)
  claim every record in result { candidates.has(record) }
  claim every other: List<Candidate> {
    if are_apart(other) and (every record in other { candidates.has(record) }) {
      total(other) <= total(result)
    }
  }

  claim every other: List<Candidate> {
    if are_apart(other) and (every record in other { candidates.has(record) }) {
      total(other) < total(result) or not wins_tie(other, result, capture)
    }
  }

  // A candidate that earns a point only loses to a record that overlaps it.
  claim every left in candidates { left.score == 0 or overlaps_any(left, result) }

  best = best_totals(candidates)
  var chosen = List<Candidate>(), count = candidates.size
  while best[count] > 0 {
    invariant total(chosen) + best[count] == best[candidates.size]
    invariant every record in chosen {
      every i in 0..count { candidates[i].end() <= record.start }
    }

    invariant every i in count..candidates.size { not can_come_next(candidates[i], chosen) }

    // Each record so far was the tie rule's pick, given those that come after it.
    invariant every shared in 0..chosen.size {
      is_best_next(chosen[shared], chosen[..shared], candidates, best, capture)
    }

    last = last_chosen(candidates, best, count, capture)
    chosen.push(candidates[last])
    count = count_before(candidates, last)
  }

  prove every other: List<Candidate> {
    if are_apart(other) and (every record in other { candidates.has(record) }) {
      total(other) <= best[candidates.size]
    }
  } by {
    no_set_beats_the_table(candidates, best, other, candidates.size)
  }

  spec backwards = chosen
  chosen.reverse()
  prove every left in candidates { left.score == 0 or overlaps_any(left, chosen) } by {
    if not overlaps_any(left, chosen) {
      prove are_apart(chosen)
      prove every record in chosen { candidates.has(record) }
      no_set_beats_the_table(candidates, best, with_added(chosen, left), candidates.size)
    }
  }

  prove every other: List<Candidate> {
    if are_apart(other) and (every record in other { candidates.has(record) }) {
      total(other) < best[candidates.size] or not wins_tie(other, chosen, capture)
    }
  } by {
    no_set_wins_the_tie(candidates, best, capture, backwards, chosen, other)
  }

  chosen
}

// Of the first `count` candidates, several may end a set that has their best total. Returns the
// index of the one that the tie rule prefers.
fn last_chosen(candidates: [Candidate], best: [Int], count: Size, capture: Capture) -> Size {
  proved require is_in_order(candidates), best.size == candidates.size + 1
  proved require is_table(candidates, best), count < best.size and best[count] > 0
  claim result < count and best_with(candidates, best, result) == best[count]
  claim every i in 0..count {
    best_with(candidates, best, i) < best[count]
      or not is_preferred(candidates[i], candidates[result], capture)
  }

  proof totals_rise(candidates, best, count)

  // The candidate that first raised the total this high is one of them, and none comes before it.
  var first = count - 1
  while best[first] == best[count] { first -= 1 }
  proof totals_rise(candidates, best, first)
  if first == count - 1 { return first }

  var winner = first, highest = candidates[first].rank(candidates[first].is_complete(capture))
  for index in reverse first + 1..count {
    invariant highest == candidates[winner].rank(is_all_there(candidates[winner], capture))
    invariant every i in 0..count {
      first < i < index
        or best_with(candidates, best, i) < best[count]
        or not is_preferred(candidates[i], candidates[winner], capture)
    }

    // Most would lose even if they were complete, which saves looking for their missing bytes.
    candidate = candidates[index]
    if candidate.rank(is_complete: true) <= highest { continue }

    rank = candidate.rank(candidate.is_complete(capture))
    reached = best[count_before(candidates, index)] + Int(candidate.score)
    if rank > highest and reached == best[count] { (winner, highest) = (index, rank) }
  }

  winner
}

// The higher rank wins a tie.
fn Candidate.rank(self, is_complete: Bool) -> (Bool, Int, Int, Int) {
  (is_complete, @start, -Int(@size), -Int(@layout))
}

fn Candidate.is_complete(self, capture: Capture) -> Bool {
  claim result == is_all_there(self, capture)

  capture.window(@start, @size).is_complete()
}

// Item n of the result is the highest total that the first n candidates allow.
fn best_totals(candidates: [Candidate]) -> List<Int> {
  proved require is_in_order(candidates)
  claim result.size == candidates.size + 1 and is_table(candidates, result)

  var best: List<Int> = [0]
  best.reserve(candidates.size)
  for index, candidate in candidates {
    best.push(max(best[index], best[count_before(candidates, index)] + Int(candidate.score)))
  }

  best
}

// Returns how many candidates have ended by the start of this one. The answer is nearly always
// close to the index, so this gallops back from there before it bisects.
fn count_before(candidates: [Candidate], index: Size) -> Size {
  require index < candidates.size
  proved require is_in_order(candidates)
  claim result <= index and result == ended_by(candidates, index, candidates[index].start)

  start = candidates[index].start
  var low: Size = index, high: Size = index
  while low > 0 and candidates[low - 1].end() > start {
    high = low - 1
    low = max(high - (index - low), 0)
  }

  while low < high {
    invariant low <= high <= index and candidates[high].end() > start

    middle = low + (high - low) / 2
    if candidates[middle].end() <= start { low = middle + 1 } else { high = middle }
  }

  low
}
