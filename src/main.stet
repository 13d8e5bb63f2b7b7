// salvage LAYOUTS CAPTURE
//
// Reads the two files, and writes the report to standard output and a summary to standard error.

import cli
import io
import system
import ./capture { Capture, Span }
import ./erased { Pages }
import ./layout { Layout }
import ./layout_file { LayoutError }
import ./number
import ./recovery
import ./report { Format, Report }

// The capture is never changed, and nor is any other file.
claim never uses files except [files.read]

// Finds the records that survive in a damaged memory capture.
data Options {
  layouts: cli.File,        // the file that describes the records
  capture: cli.FileOrDash,  // the raw bytes of the memory, or - for standard input
  missing: List<Text>,      // bytes that couldn't be read, such as 0x800+512
  erased: Text?,            // a page of SIZE bytes that are all BYTE is missing, as in ff:512
  format: Format = :text,   // jsonl writes a line of JSON for each record or stretch
  complete_only: Bool,      // don't look for partial records
}

Options is cli.Cli {
  layouts as "LAYOUTS",
  capture as "CAPTURE",
  missing as "--missing OFFSET+SIZE",
  erased as "--erased BYTE:SIZE",
  format as "--format"
}

// Each case holds the message for the user.
type Failure = bad_input(Text) | output_lost(Text)

fn read_layouts(file: cli.File) -> List<Layout> {
  text = io.read_text(file.path()) catch e { fail Failure.bad_input(e.unquoted()) }
  layout_file.parse(text) catch LayoutError { line, message } {
    fail Failure.bad_input("{file.text()}:{line}: {message}")
  }
}

fn parse_missing(text: Str, capture_size: Size) -> Span {
  (offset_text, size_text) = text.cut('+')
  (some(offset), some(size)) = (
    number.parse_whole(offset_text),
    number.parse_whole(size_text else ""),
  ) else fail Failure.bad_input("--missing {text}: expected OFFSET+SIZE, such as 0x800+512")
  if offset + size > capture_size {
    fail Failure.bad_input("--missing {text}: the capture ends at {capture_size}")
  }

  Span { start: Int(offset), end: Int(offset + size) }
}

fn parse_erased(text: Str) -> Pages {
  Pages.parse(text) else fail Failure.bad_input(
    "--erased {text}: expected BYTE:SIZE, with two hex digits and a size from 1, such as ff:512"
  )
}

fn run(options: Options) {
  // What's reported is the best recovery for the layouts and the capture that it's shown with.
  claim before Report.write(findings, _, _) {
    findings.recovery.is_best(findings.layouts, findings.capture, not options.complete_only)
  }

  pages = options.erased.map(text => parse_erased(text))
  layouts = read_layouts(options.layouts)
  bytes = io.reader_or_stdin(options.capture.path()).read_all() catch e {
    fail Failure.bad_input(e.unquoted())
  }

  declared = options.missing.map(text => parse_missing(text, bytes.size))
  memory = erased.surviving(bytes, declared, pages)
  found = recovery.recover(layouts, memory, allows_partial: not options.complete_only)
  findings = Report { layouts, capture: memory, recovery: found, format: options.format }
  io.with_stdout(add => findings.write(add)) catch e {
    fail Failure.output_lost("the report is incomplete: {e.unquoted()}")
  }

  io.print_error(report.summary(memory, found))
}

fn report_error(exit_code: u8, message: Str) -> u8 {
  io.report(exit_code, "salvage: {system.unquoted_line(message)}")
}

fn main() -> u8 {
  options = cli.read<Options>("salvage") catch e { return cli.report(e) }
  run(options) catch failure {
    return match failure {
      :bad_input(message) => report_error(2, message)
      :output_lost(message) => report_error(3, message)
    }
  }

  0
}
