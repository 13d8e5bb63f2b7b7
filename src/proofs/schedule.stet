// Why the table of best totals can't be beaten, and why the walk back through it follows the tie
// rule.

part of schedule

spec fn is_in_order(candidates: [Candidate]) -> Bool {
  every j in 0..candidates.size {
    every i in 0..j { candidates[i].end() <= candidates[j].end() }
  }
}

// How many of the first `count` candidates are left, once the last ones that end after `at` are
// dropped.
spec fn ended_by(candidates: [Candidate], count: Int, at: Int) -> Int {
  claim 0 <= result <= max(count, 0) and result <= candidates.size
  claim result == 0 or candidates[result - 1].end() <= at
  claim if count <= candidates.size {
    every i in result..count { candidates[i].end() > at }
  }

  if count <= 0 or count > candidates.size { return 0 }
  if candidates[count - 1].end() <= at { count } else { ended_by(candidates, count - 1, at) }
}

// The best total of a set that ends with this candidate.
spec fn best_with(candidates: [Candidate], best: [Int], index: Int) -> Int {
  best[ended_by(candidates, index, candidates[index].start)] + candidates[index].score
}

// Whether each total is the better of leaving a candidate out and taking it.
spec fn is_table(candidates: [Candidate], best: [Int]) -> Bool {
  1 <= best.size <= candidates.size + 1
    and best[0] == 0
    and every i in 0..best.size - 1 { best[i + 1] == max(best[i], best_with(candidates, best, i)) }
}

proof fn totals_rise(candidates: [Candidate], best: [Int], count: Int) {
  require is_table(candidates, best), 0 <= count < best.size
  claim every i in 0..count {
    best[i] <= best[count] and best_with(candidates, best, i) <= best[count]
  }

  decreases count

  if count > 0 { totals_rise(candidates, best, count - 1) }
}

proof fn no_set_beats_the_table(
  candidates: [Candidate],
  best: [Int],
  other: [Candidate],
  count: Int,
) {
  require is_in_order(candidates), best.size == candidates.size + 1, is_table(candidates, best)
  require 0 <= count <= candidates.size, are_apart(other)
  require every record in other {
    any i in 0..count { candidates[i] == record }
  }

  claim total(other) <= best[count]
  decreases count

  if count == 0 { return }

  // Either the other set ends with the last of these candidates, or it doesn't use that one.
  if other.size > 0 and other[other.size - 1] == candidates[count - 1] {
    before = ended_by(candidates, count - 1, candidates[count - 1].start)
    no_set_beats_the_table(candidates, best, other[..other.size - 1], before)
  } else {
    no_set_beats_the_table(candidates, best, other, count - 1)
  }
}

// The records with one more, in its place among them.
spec fn with_added(records: [Candidate], added: Candidate) -> [Candidate] {
  claim total(result) == total(records) + added.score
  claim every record in result { record == added or records.has(record) }
  claim if are_apart(records) and not overlaps_any(added, records) { are_apart(result) }

  at = records.find_where(record => record.start >= added.end()) else records.size
  records[..at] + [added] + records[at..]
}

// Whether a walk back that has taken these records so far has room for the candidate.
spec fn can_come_next(candidate: Candidate, taken: [Candidate]) -> Bool {
  taken.size == 0 or candidate.end() <= taken[taken.size - 1].start
}

// Whether nothing that could come next, and still reach the best total, is preferred to the record.
spec fn is_best_next(
  record: Candidate,
  taken: [Candidate],
  candidates: [Candidate],
  best: [Int],
  capture: Capture,
) -> Bool {
  every i in 0..candidates.size {
    not can_come_next(candidates[i], taken)
      or best_with(candidates, best, i) + total(taken) < best[candidates.size]
      or not is_preferred(candidates[i], record, capture)
  }
}

// Where another set with the best total first differs, its record is one that the walk passed over.
proof fn no_set_wins_the_tie(
  candidates: [Candidate],
  best: [Int],
  capture: Capture,
  backwards: [Candidate],
  chosen: [Candidate],
  other: [Candidate],
) {
  require is_in_order(candidates), best.size == candidates.size + 1, is_table(candidates, best)
  require chosen == backwards.reversed(), are_apart(other)
  require every record in other { candidates.has(record) }
  require every shared in 0..backwards.size {
    is_best_next(backwards[shared], backwards[..shared], candidates, best, capture)
  }

  claim total(other) < best[candidates.size] or not wins_tie(other, chosen, capture)

  prove every shared in 0..min(other.size, chosen.size) {
    if total(other) >= best[candidates.size]
        and other[other.size - shared..] == chosen[chosen.size - shared..] {
      not is_preferred(other[other.size - shared - 1], chosen[chosen.size - shared - 1], capture)
    }
  } by {
    at = other.size - shared - 1
    index = candidates.find(other[at]) else 0
    no_set_beats_the_table(
      candidates,
      best,
      other[..at],
      ended_by(candidates, index, other[at].start),
    )
    prove other[at + 1..] == backwards[..shared].reversed()
    prove total(other[at + 1..]) == total(backwards[..shared])
  }
}
