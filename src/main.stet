import cli
import io
import printf
import ./mentions
import ./parser { Parsed }
import ./questions { Questions }
import ./report
import ./rounds { Progress }
import ./script { opening_scene }

// Reads an adventure game's dialogue, and works out which conversations can ever be reached.
//
// A script starts with its opening scene. `> Character: topic + topic` starts a reply,
// `>> Character` or `>> Character: topic + topic` starts a meeting, and `[topic]` or
// `[wording|topic]` teaches a topic.
data Options {
  script: cli.FileOrDash,  // the dialogue, or - for standard input
}

Options is cli.Cli { script as "SCRIPT" }

fn print_report<E>(parsed: Parsed, progress: Progress, print: fn(Str) fails E) {
  // The report is about the whole game, with nothing unearned and nothing left out.
  proved require rounds.is_earned(parsed.script, progress)
  proved require rounds.is_prompt(parsed.script, progress)
  proved require rounds.is_finished(parsed.script, progress)
  proved require progress.heard_in[opening_scene] == 0

  questions = Questions(parsed.script)
  report.print_trails(parsed.script, progress, questions, print)
  print("")
  if parsed.script.has_meetings {
    report.print_meeting_trails(parsed.script, progress, questions, print)
    print("")
  }

  report.print_unreachable(parsed.script, progress, print)
  print("")
  report.print_broken_marks(parsed.broken_marks, print)
  print("")
  forgotten = mentions.find_forgotten(parsed.script, parsed.plain_texts, progress, questions)
  report.print_mentions(parsed.script, progress, forgotten, print)
}

fn main() -> u8 {
  options = cli.read<Options>("keyword-trail") catch e { return cli.report(e) }
  input = io.reader_or_stdin(options.script.path()).read_all() catch e {
    return io.report(2, "keyword-trail: {e}")
  }

  parsed = parser.parse(input) catch refusal {
    for bad in refusal.lines {
      io.print_error("keyword-trail: line {bad.line}: {bad.fault.message}")
    }

    return 2
  }

  progress = rounds.play(parsed.script)
  io.with_stdout(add => print_report(parsed, progress, line => {
    add(printf.replace_control_chars(line))
    add("\n")
  })) catch e {
    return io.report(2, "keyword-trail: the report is incomplete: {e}")
  }

  if progress.unheard_count() == 0 and parsed.broken_marks.is_empty() { 0 } else { 1 }
}
