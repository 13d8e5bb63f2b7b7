// Why a record's sizes never rest on a missing byte.

part of sizing

// A size names a field, so a head that has lost every byte is all of its record.
pub proof fn lost_head_has_no_sizes(sizing: Sizing, capture: Capture, start: Offset) {
  require start < capture.size()
  require every offset in start..start + sizing.head_size { capture.cell(offset) is none }
  claim if sizing.frame_at(capture, start) is some(frame) {
    frame.window.span.size() == sizing.head_size
      and not frame.window.is_complete()
      and not frame.window.is_varied()
  }

  head = Frame { window: capture.window(start, sizing.head_size) }
  if sizing.varying.first() is some(field) { relation.lost_fields_give_no_value(field.count, head) }
}

pub proof fn frames_are_allowed(sizing: Sizing, capture: Capture, start: Offset) {
  require start < capture.size()
  claim if sizing.frame_at(capture, start) is some(frame) { sizing.allows(frame) }

  head = Frame { window: capture.window(start, sizing.head_size) }
  frame = sizing.frame_at(capture, start) else return
  if sizing.varying.first() is some(field) { relation.no_term_guesses(field.count, head, frame) }
}

proof fn extends_alike(
  left: Frame,
  full: Frame,
  fields: [VaryingField],
  damaged: Capture,
  whole: Capture,
) {
  require damaged.is_remnant_of(whole), left.window.span.start < min(damaged.size(), whole.size())
  require left.window.span.size() <= 65_535
  require left.is_remnant_of(full), left.window.span == full.window.span, left.ends == full.ends
  require identical(full.window, whole.window(full.window.span.start, full.window.span.size()))
  require left.ends.size + fields.size <= Size.max_items()
  claim agree(
    extended(left, fields, damaged),
    extended(full, fields, whole),
    left.ends.size + fields.size,
  )
  decreases fields.size

  field = fields.first() else return
  relation.no_term_guesses(field.count, left, full)
  :known(:whole(count)) = field.count.meaning(left) else return
  end = left.window.span.size() + count * field.width
  if count < 0 or end + field.trailing > 65_535 { return }

  (start, size, ends) = (left.window.span.start, end + field.trailing, left.ends + [u16(end)])
  extends_alike(
    Frame { window: damaged.window(start, size), ends },
    Frame { window: whole.window(start, size), ends },
    fields[1..],
    damaged,
    whole,
  )
}
