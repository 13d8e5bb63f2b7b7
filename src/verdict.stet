// What became of a test. One that needs a missing byte is untested, unless the bytes that are there
// already decide it.
pub type Verdict = passed | failed | untested
