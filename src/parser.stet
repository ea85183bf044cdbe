// Reads a script's text. README.md describes the format.
import ./dialogue { Fault, MarkFault, mark_at }
import ./lines { Heading }
import ./script { Highlight, PassageId, Script, TopicId, single_spaced }

// Lines and columns count from 1, and columns count characters.
pub data BrokenMark { line: Int, column: Int, fault: MarkFault }

// A stretch of one line of dialogue, with no highlight in it.
pub data PlainText { passage: PassageId, line: Int, text: Text }

pub data Parsed {
  script: Script,
  broken_marks: List<BrokenMark> = [],
  plain_texts: List<PlainText> = [],
}

pub fn parse(input: [u8]) -> Parsed {
  var parsed = Parsed { script: Script() }
  for index, line in lines.split(input) {
    match line {
      :heading(heading) => parsed.start_reply(heading, index + 1)
      :dialogue(text) => parsed.read_dialogue(text, index + 1)
      :comment => {}
    }
  }

  parsed
}

fn Parsed.start_reply(edit self, heading: Heading, line: Int) {
  var needs = Set<TopicId>()
  for name in heading.names { needs.add(@script.topic_named(name)) }
  @script.start_reply(single_spaced(heading.character), line, needs.keys())
}

fn Parsed.read_dialogue(edit self, text: Str, line: Int) {
  found = dialogue.read(text)
  for pair in found.highlights {
    mark = mark_at(text, pair)
    topic = @script.topic_named(mark.name)
    @script.add_highlight(Highlight { topic, wording: single_spaced(mark.wording), line })
  }

  passage = @script.passages.size - 1
  for span in found.plain {
    plain = text[span.start..span.end]
    if not plain.is_blank() { @plain_texts.push(PlainText { passage, line, text: plain }) }
  }

  @broken_marks.append(locate(found.faults, text, line))
}

spec fn reports(mark: BrokenMark, found: Fault, text: Str, line: Int) -> Bool {
  mark.line == line
    and mark.fault == found.fault
    and found.at <= text.size
    and mark.column == text.bytes[..found.at].char_count() + 1
}

// Counts on from one fault to the next, so that a long line is only counted once.
fn locate(faults: [Fault], text: Str, line: Int) -> List<BrokenMark> {
  claim result.size == faults.size
  claim every index in 0..faults.size { reports(result[index], faults[index], text, line) }

  var marks = List<BrokenMark>(), column = 1, counted = 0
  for done, found in faults {
    invariant marks.size == done
    invariant every index in 0..done { reports(marks[index], faults[index], text, line) }
    invariant column == text.bytes[..counted].char_count() + 1

    column += text[counted..found.at].char_count()
    proof chars_add_up(text, counted, found.at)
    counted = found.at
    marks.push(BrokenMark { line, column, fault: found.fault })
  }

  marks
}

proof fn chars_add_up(text: [u8], middle: Int, end: Int) {
  require 0 <= middle <= end <= text.size
  claim text[..end].char_count() == text[..middle].char_count() + text[middle..end].char_count()
  decreases end

  if middle < end { chars_add_up(text, middle, end - 1) }
}
