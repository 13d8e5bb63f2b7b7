// Goes through a capture in order, and reports each record and each stretch between them.

import ./capture { Capture }
import ./json_report
import ./layout { Layout }
import ./recovery { Recovery }
import ./text_report

pub type Format = text | jsonl

pub data Report {
  layouts: [Layout],
  capture: read Capture,
  recovery: read Recovery,
  format: Format,
}

// Formatting takes longer than the search, so batches of records are formatted on all cores, a few
// batches at a time.
const usual_batch_size = 256
const batches_at_once = 32

pub fn Report.write<E>(self, add: fn([u8]) fails E, batch_size: Size = usual_batch_size) {
  entry_count = @recovery.records.size + 1
  var batches: List<Text> = List.filled(batches_at_once, "")
  for first in 0..entry_count by batch_size * batches_at_once {
    batches.parallel_each((batch, edit out) => {
      out.clear()
      start = first + batch * batch_size
      for index in start..min(start + batch_size, entry_count) { @add_entry(edit out, index) }
    })

    for batch in batches { add(batch) }
  }
}

// Adds a record, after the stretches that come before it. The last entry has only stretches.
fn Report.add_entry(self, edit out: Text, index: Size) {
  @recovery.each_stretch_before(index, @capture, stretch => {
    window = @capture.window(stretch.span.start, stretch.span.size())
    match @format {
      :text => text_report.add_stretch(edit out, window)
      :jsonl => json_report.add_stretch(edit out, window)
    }
  })

  record = @recovery.records.get(index) else return
  layout = @layouts[record.layout]
  frame = layout.sizing.measure(@capture, record.start) else panic("it was a candidate")
  rivals = @recovery.rivals[index]
  match @format {
    :text => text_report.add_record(edit out, layout, frame, record.score, rivals)
    :jsonl => json_report.add_record(edit out, layout, frame, record.score, rivals)
  }
}

pub fn summary(capture: Capture, recovery: Recovery) -> Text {
  records = recovery.records
  partial = records.count(record => not capture.window(record.start, record.size).is_complete())
  score = records.sum(record => Int(record.score))

  var unexplained = 0
  for index in 0..=records.size {
    recovery.each_stretch_before(index, capture, stretch => {
      if not stretch.is_missing { unexplained += stretch.span.size() }
    })
  }

  "{records.size.with_noun("record", "records")} ({partial} partial) "
    + "from {recovery.candidate_count.with_noun("candidate", "candidates")}, total score {score.with_commas()}, "
    + "{unexplained.with_commas()} of {capture.size().with_noun("byte", "bytes")} unexplained"
}
