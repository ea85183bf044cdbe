// Reads a script's text. README.md describes the format.
import unicode
import ./dialogue { Fault, MarkFault, mark_at }
import ./script { Highlight, PassageId, Script, TopicId, single_spaced }

// A script with one of these faults is refused, since a guess could give a wrong trail.
pub table LineFault | message: Str {
  not_utf8          | "this isn't UTF-8 text"
  lone_return       | "lines have to end with LF or CR LF, and not CR alone"
  no_colon          | "a heading needs a colon, as in `> Rosa: faro`"
  no_character      | "the heading names no character"
  blank_topic       | "the heading is missing a topic"
  mark_in_heading   | "a heading's topics are written without [, ] or |"
}

// Lines and columns count from 1, and columns count characters.
pub data BrokenMark { line: Int, column: Int, fault: MarkFault }
pub data BadLine { line: Int, fault: LineFault }
pub data BadScript { lines: List<BadLine> }

// A stretch of one line of dialogue, with no highlight in it.
pub data PlainText { passage: PassageId, line: Int, text: Text }

pub data Parsed {
  script: Script,
  broken_marks: List<BrokenMark> = [],
  plain_texts: List<PlainText> = [],
}

pub fn parse(input: [u8]) -> Parsed {
  var parsed = Parsed { script: Script() }, bad_lines = List<BadLine>()
  for index, bytes in input.split('\n').list() {
    line = index + 1
    parsed.read_line(bytes, line) catch fault { bad_lines.push(BadLine { line, fault }) }
  }

  if not bad_lines.is_empty() { fail BadScript { lines: bad_lines } }
  parsed
}

// Any line may start with a byte order mark, since a script may be several files joined together.
fn line_text(bytes: [u8]) -> Str? { (try bytes.utf8()).trim_prefix("\u{feff}") }

fn Parsed.read_line(edit self, bytes: [u8], line: Int) {
  text = line_text(bytes) else fail LineFault.not_utf8
  trimmed = unicode.trim(text)
  if trimmed.has('\r') { fail LineFault.lone_return }
  if trimmed.strip_prefix(">") is some(heading) {
    @start_reply(heading, line)
  } else if not trimmed.starts_with("#") {
    @read_dialogue(text, line)
  }
}

fn Parsed.start_reply(edit self, heading: Str, line: Int) {
  (before, some(topics)) = heading.cut(':') else fail LineFault.no_colon
  character = single_spaced(before)
  if character.is_empty() { fail LineFault.no_character }
  if topics.bytes.any(byte => byte is '[' | ']' | '|') { fail LineFault.mark_in_heading }

  var needs = Set<TopicId>()
  for name in topics.split('+') {
    if unicode.trim(name).is_empty() { fail LineFault.blank_topic }
    needs.add(@script.topic_named(name))
  }

  @script.start_reply(character, line, needs.keys())
}

fn Parsed.read_dialogue(edit self, text: Str, line: Int) {
  found = dialogue.read(text)
  for pair in found.highlights {
    mark = mark_at(text, pair)
    topic = @script.topic_named(mark.name)
    @script.add_highlight(Highlight { topic, wording: single_spaced(mark.wording), line })
  }

  passage = @script.passages.size - 1
  for span in found.plain {
    plain = text[span.start..span.end]
    if not plain.is_blank() { @plain_texts.push(PlainText { passage, line, text: plain }) }
  }

  @broken_marks.append(locate(found.faults, text, line))
}

spec fn reports(mark: BrokenMark, found: Fault, text: Str, line: Int) -> Bool {
  mark.line == line
    and mark.fault == found.fault
    and found.at <= text.size
    and mark.column == text.bytes[..found.at].char_count() + 1
}

// Counts on from one fault to the next, so that a long line is only counted once.
fn locate(faults: [Fault], text: Str, line: Int) -> List<BrokenMark> {
  claim result.size == faults.size
  claim every index in 0..faults.size { reports(result[index], faults[index], text, line) }

  var marks = List<BrokenMark>(), column = 1, counted = 0
  for done, found in faults {
    invariant marks.size == done
    invariant every index in 0..done { reports(marks[index], faults[index], text, line) }
    invariant column == text.bytes[..counted].char_count() + 1

    column += text[counted..found.at].char_count()
    proof chars_add_up(text, counted, found.at)
    counted = found.at
    marks.push(BrokenMark { line, column, fault: found.fault })
  }

  marks
}

proof fn chars_add_up(text: [u8], middle: Int, end: Int) {
  require 0 <= middle <= end <= text.size
  claim text[..end].char_count() == text[..middle].char_count() + text[middle..end].char_count()
  decreases end

  if middle < end { chars_add_up(text, middle, end - 1) }
}
