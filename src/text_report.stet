// The report for a person to read.

import codec
import json
import ./capture { Window }
import ./frame { Frame }
import ./hex_dump
import ./layout { Layout }
import ./number { Number }
import ./recovery { Rivals }
import ./verdict { Verdict }

const indent = "            "
const preview_size = 16

pub fn add_record(edit out: Text, layout: Layout, frame: Frame, score: u32, rivals: Rivals) {
  window = frame.window
  add_offset(edit out, window)
  if not window.is_complete() { out.add("partial ") }
  out.add("{layout.name}, {window.span.size().with_noun("byte", "bytes")}, score {score}\n")

  add_fields(edit out, layout, frame)
  var unlisted = layout.rules.size
  for verdict in Verdict.all {
    if unlisted > 0 { unlisted -= add_rules(edit out, layout, frame, verdict) }
  }

  if not window.is_complete() {
    out.add("{indent}bytes: ")
    hex_dump.add(edit out, window)
    out.add("\n")
  }

  if rivals.count > 0 {
    others = rivals.count.with_noun("candidate", "candidates")
    out.add("{indent}chosen over {others}, scoring up to {rivals.best_score}\n")
  }
}

fn add_offset(edit out: Text, window: Window) {
  start = window.span.start
  out.add(if start < 0 { "-0x{(-start).hex(7)}  " } else { "0x{start.hex(8)}  " })
}

fn add_fields(edit out: Text, layout: Layout, frame: Frame) {
  for index, field in layout.fields {
    out.add(if index == 0 { indent } else { " " })
    out.add("{field.name}=")
    match field.value(frame) {
      some(:number(number)) => add_number(edit out, number)
      some(:list(items)) => add_list(edit out, items)
      some(:text(text)) => json.encode_to(text, edit out)
      some(:bytes(bytes)) => codec.add_hex(edit out, bytes)
      none => out.add("?")
    }
  }

  out.add("\n")
}

fn add_list(edit out: Text, items: [Number?]) {
  out.push('[')
  for index, item in items {
    if index > 0 { out.push(',') }
    if item is some(number) { add_number(edit out, number) } else { out.push('?') }
  }

  out.push(']')
}

fn add_number(edit out: Text, number: Number) {
  match number {
    :whole(whole) => out.add("{whole}")
    :real(real) => out.add("{real}")
  }
}

// Adds a line of the rules that have this verdict, if there are any, and returns how many.
fn add_rules(edit out: Text, layout: Layout, frame: Frame, verdict: Verdict) -> Int {
  var count = 0
  for rule in layout.rules {
    if rule.test.verdict(frame) != verdict { continue }
    if count == 0 { out.add("{indent}{verdict.name}: ") } else { out.add("; ") }
    count += 1
    if not rule.is_required { out.add("prefer ") }
    out.add(rule.wording)
    if verdict is :passed { out.add(" (+{rule.points_in(frame)})") }
  }

  if count > 0 { out.add("\n") }
  count
}

// The window's bytes are all there, or all missing.
pub fn add_stretch(edit out: Text, window: Window) {
  add_offset(edit out, window)
  size = window.span.size()
  count = size.with_noun("byte", "bytes")
  preview = window.read(0, min(size, preview_size)) else return out.add("missing, {count}\n")
  if size > 1 and window.fill() is some(byte) {
    out.add("unexplained, {count}, all {byte.hex(2)}\n")
  } else {
    out.add("unexplained, {count}: {codec.hex(preview)}")
    out.add(if size > preview.size { "...\n" } else { "\n" })
  }
}
