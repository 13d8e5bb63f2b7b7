// Goes through a capture in order, and reports each record and each stretch between them.

import ./capture { Capture }
import ./json_report
import ./layout { Layout }
import ./recovery { Recovery }
import ./text_report

pub type Format = text | jsonl

pub data Report {
  layouts: [Layout],
  capture: read Capture,
  recovery: read Recovery,
  format: Format,
}

// Formatting takes longer than the search, so batches of records are formatted on all cores, a few
// batches at a time. A batch's size is in bytes, since one record's entry can be very long.
const usual_batch_size = 256 * 1024
const batches_at_once = 32

// Generous guesses at what either format writes for each byte of a record, and around each name and
// rule.
const size_per_byte = 8
const size_per_name = 16
const size_per_rule = 64

pub fn Report.write<E>(self, add: fn([u8]) fails E, batch_size: Size = usual_batch_size) {
  (records, word_sizes) = (@recovery.records[..], @layouts.map(size_of_words))
  var batches: List<Text> = List.filled(batches_at_once, ""), next = 0
  while next <= records.size {
    var starts: List<Int> = [next]
    for _ in 0..batches_at_once {
      var size = 0
      while next <= records.size and size < batch_size {
        if records.get(next) is some(record) {
          size += word_sizes[record.layout] + size_per_byte * Int(record.size)
        }

        next += 1
      }

      starts.push(next)
    }

    batches.parallel_each((batch, edit out) => {
      out.clear()
      for index in starts[batch]..starts[batch + 1] { @add_entry(edit out, index) }
    })

    for batch in batches { add(batch) }
  }
}

// Roughly how much of a record's entry is the same for every record of its layout.
fn size_of_words(layout: Layout) -> Int {
  layout.name.size
    + layout.fields.sum(field => size_per_name + field.name.size)
    + layout.rules.sum(rule => size_per_rule + rule.wording.size)
}

// Adds a record, after the stretches that come before it. The last entry has only stretches.
fn Report.add_entry(self, edit out: Text, index: Size) {
  @recovery.each_stretch_before(index, @capture, stretch => {
    window = @capture.window(stretch.span.start, stretch.span.size())
    match @format {
      :text => text_report.add_stretch(edit out, window)
      :jsonl => json_report.add_stretch(edit out, window)
    }
  })

  record = @recovery.records.get(index) else return
  layout = @layouts[record.layout]
  frame = layout.sizing.measure(@capture, record.start) else panic("it was a candidate")
  rivals = @recovery.rivals[index]
  match @format {
    :text => text_report.add_record(edit out, layout, frame, record.score, rivals)
    :jsonl => json_report.add_record(edit out, layout, frame, record.score, rivals)
  }
}

pub fn summary(capture: Capture, recovery: Recovery) -> Text {
  records = recovery.records
  partial = records.count(record => not capture.window(record.start, record.size).is_complete())
  score = records.sum(record => Int(record.score))

  var unexplained = 0
  for index in 0..=records.size {
    recovery.each_stretch_before(index, capture, stretch => {
      if not stretch.is_missing { unexplained += stretch.span.size() }
    })
  }

  "{records.size.with_noun("record", "records")} ({partial} partial) "
    + "from {recovery.candidate_count.with_noun("candidate", "candidates")}, total score {score.with_commas()}, "
    + "{unexplained.with_commas()} of {capture.size().with_noun("byte", "bytes")} unexplained"
}
