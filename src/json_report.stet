// The report for a program to read, with a line of JSON for each record or stretch. It's written by
// hand, since a record's members depend on its layout. Names are plain words and need no escapes.

import codec
import json
import ./capture { Window }
import ./field { Value }
import ./frame { Frame }
import ./hex_dump
import ./layout { Layout }
import ./number { Number }
import ./recovery { Rivals }

pub fn add_record(edit out: Text, layout: Layout, frame: Frame, score: u32, rivals: Rivals) {
  window = frame.window
  begin(edit out, "record", window)
  out.add(",\"layout\":\"{layout.name}\",\"partial\":{not window.is_complete()},\"score\":{score}")

  out.add(`,"fields":{`)
  for index, field in layout.fields {
    if index > 0 { out.push(',') }
    out.add("\"{field.name}\":")
    add_value(edit out, field.value(frame))
  }

  out.add(`},"reasons":[`)
  for index, rule in layout.rules {
    if index > 0 { out.push(',') }
    verdict = rule.test.verdict(frame)
    points = if verdict is :passed { rule.points_in(frame) } else { 0 }
    out.add(`{"rule":`)
    json.encode_to(rule.wording, edit out)
    out.add(",\"required\":{rule.is_required},\"verdict\":\"{verdict.name}\",\"points\":{points}}")
  }

  out.add("],\"rivals\":{rivals.count}")
  if rivals.count > 0 { out.add(",\"best_rival_score\":{rivals.best_score}") }
  out.add(`,"bytes":"`)
  hex_dump.add(edit out, window)
  out.add("\"}\n")
}

fn begin(edit out: Text, kind: Str, window: Window) {
  out.add("\{\"kind\":\"{kind}\",\"offset\":{window.span.start},\"size\":{window.span.size()}")
}

fn add_value(edit out: Text, value: Value?) {
  match value {
    some(:number(number)) => add_number(edit out, number)
    some(:list(items)) => {
      out.push('[')
      for index, item in items {
        if index > 0 { out.push(',') }
        if item is some(number) { add_number(edit out, number) } else { out.add("null") }
      }

      out.push(']')
    }
    some(:text(text)) => json.encode_to(text, edit out)
    some(:bytes(bytes)) => {
      out.push('"')
      codec.add_hex(edit out, bytes)
      out.push('"')
    }
    none => out.add("null")
  }
}

fn add_number(edit out: Text, number: Number) {
  match number {
    :whole(whole) => out.add("{whole}")
    :real(real) if real.is_finite() => out.add("{real}")
    :real(real) => out.add("\"{real}\"")  // JSON has no NaN or infinity.
  }
}

// The window's bytes are all there, or all missing.
pub fn add_stretch(edit out: Text, window: Window) {
  if window.is_complete() {
    begin(edit out, "unexplained", window)
    if window.fill() is some(byte) { out.add(",\"fill\":\"{byte.hex(2)}\"") }
  } else {
    begin(edit out, "missing", window)
  }

  out.add("}\n")
}
