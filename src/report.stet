// Goes through a capture in order, and reports each record and each stretch between them.

import ./capture { Capture }
import ./layout { Layout }
import ./recovery { Recovery }
import ./text_report

pub fn write<E>(layouts: [Layout], capture: Capture, recovery: Recovery, add: fn([u8]) fails E) {
  var out = ""
  for index in 0..=recovery.records.size {
    out.clear()
    recovery.each_stretch_before(index, capture, stretch => {
      text_report.add_stretch(edit out, capture.window(stretch.span.start, stretch.span.size()))
    })

    if recovery.records.get(index) is some(record) {
      (layout, window) = (layouts[record.layout], capture.window(record.start, record.size))
      text_report.add_record(edit out, layout, window, record.score, recovery.rivals[index])
    }

    add(out)
  }
}

pub fn summary(capture: Capture, recovery: Recovery) -> Text {
  records = recovery.records
  partial = records.count(record => not capture.window(record.start, record.size).is_complete())
  score = records.sum(record => Int(record.score))

  var unexplained = 0
  for index in 0..=records.size {
    recovery.each_stretch_before(index, capture, stretch => {
      if not stretch.is_missing { unexplained += stretch.span.size() }
    })
  }

  "{records.size.with_noun("record", "records")} ({partial} partial) "
    + "from {recovery.candidate_count.with_noun("candidate", "candidates")}, total score {score}, "
    + "{unexplained} of {capture.size().with_noun("byte", "bytes")} unexplained"
}
