// Reads a script's text. README.md describes the format.
import unicode
import ./brackets
import ./script { Highlight, PassageId, Script, TopicId, single_spaced }

// A mark with one of these faults stays ordinary text.
pub table MarkFault | message: Str {
  unclosed          | "this [ is never closed"
  unopened          | "this ] closes nothing"
  blank             | "this highlight has a blank wording or topic"
  extra_bar         | "this highlight has more than one |"
}

// A script with one of these faults is refused, since a guess could give a wrong trail.
pub table LineFault | message: Str {
  not_utf8          | "this isn't UTF-8 text"
  lone_return       | "lines have to end with LF or CR LF, and not CR alone"
  no_colon          | "a heading needs a colon, as in `> Rosa: faro`"
  no_character      | "the heading names no character"
  blank_topic       | "the heading is missing a topic"
  mark_in_heading   | "a heading's topics are written without [, ] or |"
}

// Lines and columns count from 1, and columns count characters.
pub data BrokenMark { line: Int, column: Int, fault: MarkFault }
pub data BadLine { line: Int, fault: LineFault }
pub data BadScript { lines: List<BadLine> }

// A stretch of one line of dialogue, with no highlight in it.
pub data PlainText { passage: PassageId, line: Int, text: Text }

pub data Parsed {
  script: Script,
  broken_marks: List<BrokenMark> = [],
  plain_texts: List<PlainText> = [],
}

pub fn parse(input: [u8]) -> Parsed {
  var parsed = Parsed { script: Script() }, bad_lines = List<BadLine>()
  for index, bytes in input.split('\n').list() {
    line = index + 1
    parsed.read_line(bytes, line) catch fault { bad_lines.push(BadLine { line, fault }) }
  }

  if not bad_lines.is_empty() { fail BadScript { lines: bad_lines } }
  parsed
}

// Any line may start with a byte order mark, since a script may be several files joined together.
fn line_text(bytes: [u8]) -> Str? { (try bytes.utf8()).trim_prefix("\u{feff}") }

fn Parsed.read_line(edit self, bytes: [u8], line: Int) {
  text = line_text(bytes) else fail LineFault.not_utf8
  trimmed = unicode.trim(text)
  if trimmed.has('\r') { fail LineFault.lone_return }
  if trimmed.strip_prefix(">") is some(heading) {
    @start_reply(heading, line)
  } else if not trimmed.starts_with("#") {
    @read_dialogue(text, line)
  }
}

fn Parsed.start_reply(edit self, heading: Str, line: Int) {
  (before, some(topics)) = heading.cut(':') else fail LineFault.no_colon
  character = single_spaced(before)
  if character.is_empty() { fail LineFault.no_character }
  if topics.bytes.any(byte => byte is '[' | ']' | '|') { fail LineFault.mark_in_heading }

  var needs = Set<TopicId>()
  for name in topics.split('+') {
    if unicode.trim(name).is_empty() { fail LineFault.blank_topic }
    needs.add(@script.topic_named(name))
  }

  @script.start_reply(character, line, needs.keys())
}

fn Parsed.read_dialogue(edit self, text: Str, line: Int) {
  found = brackets.pair_up(text)
  var faults = found.unclosed.map(at => (at, MarkFault.unclosed))
    + found.unopened.map(at => (at, MarkFault.unopened))

  var plain_start = 0
  for pair in found.pairs {
    (wording, name) = split_mark(text[pair.open + 1..pair.close]) catch fault {
      faults.push((pair.open, fault))
      continue
    }

    topic = @script.topic_named(name)
    @script.add_highlight(Highlight { topic, wording, line })
    @keep_plain(text[plain_start..pair.open], line)
    plain_start = pair.close + 1
  }

  @keep_plain(text[plain_start..], line)
  @report_faults(faults, text, line)
}

fn Parsed.keep_plain(edit self, text: Str, line: Int) {
  passage = @script.passages.size - 1
  if not text.is_blank() { @plain_texts.push(PlainText { passage, line, text }) }
}

// Each fault comes with its byte offset in `text`.
fn Parsed.report_faults(edit self, faults: [(Size, MarkFault)], text: Str, line: Int) {
  var column = 1, counted = 0
  for (at, fault) in faults.sorted_by(entry => entry.0) {
    column += text[counted..at].char_count()
    counted = at
    @broken_marks.push(BrokenMark { line, column, fault })
  }
}

// Returns the wording and the topic's name from the inside of `[wording|topic]` or `[topic]`.
fn split_mark(inside: Str) -> (Text, Str) {
  (shown, hidden) = inside.cut('|')
  wording = single_spaced(shown)
  name = unicode.trim(hidden else shown)
  if name.has('|') { fail MarkFault.extra_bar }
  if wording.is_empty() or name.is_empty() { fail MarkFault.blank }
  (wording, name)
}
