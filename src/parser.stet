// Reads a script's text. README.md describes the format.
part proofs/parser

import ./brackets { Pair }
import ./dialogue { Fault, MarkFault, Span, mark_at }
import ./faithful
import ./lines { Heading, Line }
import ./names { single_spaced }
import ./refusals { BadScript }
import ./script { Highlight, Origin, PassageId, Script, Speaker, TopicId }

// Lines and columns count from 1, and columns count characters.
pub data BrokenMark { line: Int, column: Int, fault: MarkFault }

// A stretch of one line of dialogue, with no highlight in it.
pub data PlainText { passage: PassageId, line: Int, text: Text }

pub data Parsed {
  script: Script,
  broken_marks: List<BrokenMark> = [],
  plain_texts: List<PlainText> = [],
}

pub fn parse(input: [u8]) -> Parsed {
  // Only a bad line gets a script refused, and otherwise the result says just what its lines say.
  spec split = lines.split(input)
  claim fails == any line in split { refusals.is_refused(split, line) }
  claim if succeeds { faithful.is_read_up_to(split, split.size, result) }

  all = lines.split(input)
  parsed = read(all)
  proof misses_no_name(all, parsed)
  bad = refusals.bad_lines(all, parsed.script)
  if not bad.is_empty() { fail BadScript { lines: bad } }
  parsed
}

// Bad lines are skipped, so that one doesn't hide the faults that take the whole script to find.
fn read(all: [Line]) -> Parsed {
  claim faithful.is_read_up_to(all, all.size, result)

  var parsed = Parsed { script: Script() }
  for index, line in all {
    // Each `after_` lemma carries its part of this past the line.
    invariant faithful.is_read_up_to(all, index, parsed)

    spec before = parsed
    match line {
      :heading(heading) => {
        start_passage(edit parsed.script, heading, index + 1)
        proof after_heading(all, index, heading, before.script, parsed.script)
      }
      :dialogue(text) => {
        found = dialogue.read(text)
        add_highlights(edit parsed.script, found.highlights, text, index + 1)
        proof after_highlights(all, index, text, found.highlights, before.script, parsed.script)
        marks = locate(found.faults, text, index + 1)
        proof after_faults(all, index, text, found.faults, before.broken_marks, marks)
        parsed.broken_marks.append(marks)
        plain = plain_texts(found.plain, text, parsed.script.passages.size - 1, index + 1)
        proof after_plain(all, index, text, before.plain_texts, plain)
        parsed.plain_texts.append(plain)
      }
      :comment | :bad(_) => {}
    }
  }

  parsed
}

fn start_passage(edit script: Script, heading: Heading, line: Int) {
  claim adds_passage(old script, script, heading, line)
  claim adds_only_names_of(old script, script, :heading(heading))

  var needs = Set<TopicId>()
  for done, name in heading.names {
    invariant script.keeps_names_of(old script) and script.passages == old script.passages
    invariant adds_only_names_of(old script, script, :heading(heading))
    invariant every each in heading.names[..done] {
      any need in needs { script.is_named(need, each) }
    }

    invariant every need in needs {
      any each in heading.names { script.is_named(need, each) }
    }

    needs.add(script.topic_named(name))
  }

  character = script.character_called(heading.character)
  speaker = Speaker { character, name: single_spaced(heading.character), line }
  origin: Origin = if heading.is_meeting { :meeting(speaker) } else { :reply(speaker) }
  script.start_passage(origin, needs.keys())
}

fn add_highlights(edit script: Script, pairs: [Pair], text: Str, line: Int) {
  proved require every pair in pairs { dialogue.is_highlight(text, pair) }
  claim adds_highlights(old script, script, pairs, text, line)
  claim adds_only_names_of(old script, script, :dialogue(text))

  for done, pair in pairs {
    // Each pair so far has become one highlight, in order.
    invariant adds_highlights(old script, script, pairs[..done], text, line)
    invariant adds_only_names_of(old script, script, :dialogue(text))

    mark = mark_at(text, pair)
    topic = script.topic_named(mark.name)
    script.add_highlight(Highlight { topic, wording: single_spaced(mark.wording), line })
  }
}

fn plain_texts(spans: [Span], text: Str, passage: PassageId, line: Int) -> List<PlainText> {
  proved require every at in 0..text.size {
    if brackets.is_unclosed(text, at) {
      any span in spans { dialogue.runs_from(text, span, at) }
    }
  }

  claim faithful.keeps_unclosed_of(result, passage, text, line)

  var kept = List<PlainText>()
  for done, span in spans {
    invariant every each in spans[..done] {
      every at in 0..text.size {
        if brackets.is_unclosed(text, at) and dialogue.runs_from(text, each, at) {
          any plain in kept {
            plain.passage == passage
              and plain.line == line
              and plain.text.bytes == text.bytes[each.start..each.end]
          }
        }
      }
    }

    stretch = text[span.start..span.end]
    prove every at in span.start..span.end {
      if text[at] == '[' { not stretch.is_blank() }
    } by {
      bracket_is_not_blank(stretch, at - span.start)
    }

    if not stretch.is_blank() { kept.push(PlainText { passage, line, text: stretch }) }
  }

  kept
}

// Counts on from one fault to the next, so that a long line is only counted once.
fn locate(faults: [Fault], text: Str, line: Int) -> List<BrokenMark> {
  claim result.size == faults.size
  claim every index in 0..faults.size { faithful.reports(result[index], faults[index], text, line) }

  var marks = List<BrokenMark>(), column = 1, counted = 0
  for found in faults {
    invariant column == text.bytes[..counted].char_count() + 1

    column += text[counted..found.at].char_count()
    proof chars_add_up(text, counted, found.at)
    counted = found.at
    marks.push(BrokenMark { line, column, fault: found.fault })
  }

  marks
}
