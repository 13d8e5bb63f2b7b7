// Goes through a capture in order, and reports each record and each stretch between them.

import ./capture { Capture }
import ./json_report
import ./layout { Layout }
import ./recovery { Recovery }
import ./text_report

pub type Format = text | jsonl

pub data Report {
  layouts: [Layout],
  capture: read Capture,
  recovery: read Recovery,
  format: Format,
}

pub fn Report.write<E>(self, add: fn([u8]) fails E) {
  var out = ""
  for index in 0..=@recovery.records.size {
    out.clear()
    @add_entry(edit out, index)
    add(out)
  }
}

// Adds a record, after the stretches that come before it. The last entry has only stretches.
fn Report.add_entry(self, edit out: Text, index: Size) {
  @recovery.each_stretch_before(index, @capture, stretch => {
    window = @capture.window(stretch.span.start, stretch.span.size())
    match @format {
      :text => text_report.add_stretch(edit out, window)
      :jsonl => json_report.add_stretch(edit out, window)
    }
  })

  record = @recovery.records.get(index) else return
  layout = @layouts[record.layout]
  (window, rivals) = (@capture.window(record.start, record.size), @recovery.rivals[index])
  match @format {
    :text => text_report.add_record(edit out, layout, window, record.score, rivals)
    :jsonl => json_report.add_record(edit out, layout, window, record.score, rivals)
  }
}

pub fn summary(capture: Capture, recovery: Recovery) -> Text {
  records = recovery.records
  partial = records.count(record => not capture.window(record.start, record.size).is_complete())
  score = records.sum(record => Int(record.score))

  var unexplained = 0
  for index in 0..=records.size {
    recovery.each_stretch_before(index, capture, stretch => {
      if not stretch.is_missing { unexplained += stretch.span.size() }
    })
  }

  "{records.size.with_noun("record", "records")} ({partial} partial) "
    + "from {recovery.candidate_count.with_noun("candidate", "candidates")}, total score {score}, "
    + "{unexplained} of {capture.size().with_noun("byte", "bytes")} unexplained"
}
