// What became of a test. One that needs a missing byte is untested, unless what's left of a field
// rules it out, or a relationship's other comparisons decide it.
pub type Verdict = passed | failed | untested
