// Why the table of best totals can't be beaten.

part of schedule

spec fn is_in_order(candidates: [Candidate]) -> Bool {
  every j in 0..candidates.size {
    every i in 0..j { candidates[i].end() <= candidates[j].end() }
  }
}

// How many of the first `count` candidates are left, once the last ones that end after `at` are
// dropped.
spec fn ended_by(candidates: [Candidate], count: Int, at: Int) -> Int {
  claim 0 <= result <= max(count, 0) and result <= candidates.size
  claim result == 0 or candidates[result - 1].end() <= at
  claim if count <= candidates.size {
    every i in result..count { candidates[i].end() > at }
  }

  if count <= 0 or count > candidates.size { return 0 }
  if candidates[count - 1].end() <= at { count } else { ended_by(candidates, count - 1, at) }
}

// Whether each total is the better of leaving a candidate out and taking it.
spec fn is_table(candidates: [Candidate], best: [Int]) -> Bool {
  1 <= best.size <= candidates.size + 1 and best[0] == 0 and every i in 0..best.size - 1 {
    best[i + 1]
      == max(best[i], best[ended_by(candidates, i, candidates[i].start)] + candidates[i].score)
  }
}

proof fn no_set_beats_the_table(
  candidates: [Candidate],
  best: [Int],
  other: [Candidate],
  count: Int,
) {
  require is_in_order(candidates), best.size == candidates.size + 1, is_table(candidates, best)
  require 0 <= count <= candidates.size, are_apart(other)
  require every record in other {
    any i in 0..count { candidates[i] == record }
  }

  claim total(other) <= best[count]
  decreases count

  if count == 0 { return }

  // Either the other set ends with the last of these candidates, or it doesn't use that one.
  if other.size > 0 and other[other.size - 1] == candidates[count - 1] {
    before = ended_by(candidates, count - 1, candidates[count - 1].start)
    no_set_beats_the_table(candidates, best, other[..other.size - 1], before)
  } else {
    no_set_beats_the_table(candidates, best, other, count - 1)
  }
}

// The records with one more, in its place among them.
spec fn with_added(records: [Candidate], added: Candidate) -> [Candidate] {
  claim total(result) == total(records) + added.score
  claim every record in result { record == added or records.has(record) }
  claim if are_apart(records) and not overlaps_any(added, records) { are_apart(result) }

  at = records.find_where(record => record.start >= added.end()) else records.size
  records[..at] + [added] + records[at..]
}
