import cli
import io
import printf
import ./parser
import ./playthrough { Playthrough }
import ./report

// Reads an adventure game's dialogue, and works out which conversations can ever be reached.
//
// A script starts with its opening scene. `> Character: topic + topic` starts a reply,
// `>> Character` or `>> Character: topic + topic` starts a meeting, and `[topic]` or
// `[wording|topic]` teaches a topic.
data Options {
  script: cli.FileOrDash,  // the dialogue, or - for standard input
}

Options is cli.Cli { script as "SCRIPT" }

fn main() -> u8 {
  options = cli.read<Options>("keyword-trail") catch e { return cli.report(e) }
  input = io.reader_or_stdin(options.script.path()).read_all() catch e {
    return io.report(2, "keyword-trail: {e}")
  }

  parsed = parser.parse(input) catch refusal {
    for bad in refusal.lines {
      io.print_error("keyword-trail: line {bad.line}: {bad.fault.message}")
    }

    return 2
  }

  played = Playthrough(parsed.script)
  io.with_stdout(add => report.print_report(parsed, played, line => {
    // `names.as_written` has left out the control codes, but the private characters U+10FE80 to
    // U+10FEFF count in a name and aren't safe to print either. This replaces those, and anything
    // that a later change to the report lets through.
    add(printf.replace_control_chars(line))
    add("\n")
  })) catch e {
    return io.report(2, "keyword-trail: the report is incomplete: {e}")
  }

  if played.progress.unheard_count() == 0 and parsed.broken_marks.is_empty() { 0 } else { 1 }
}
