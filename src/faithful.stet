// What it means for a parsed script to say just what its lines say. `parser.parse` claims all this.
import ./brackets { Pair, is_unclosed }
import ./dialogue { Fault, Span, is_fault, is_highlight, mark_at, runs_from }
import ./lines { Heading, Line }
import ./names { is_same_name, is_single_spaced }
import ./parser { BrokenMark, Parsed, PlainText }
import ./script { Highlight, Passage, Script }

// A line belongs to the last heading up to it, or else to the opening scene.
pub spec fn passage_on(lines: [Line], line: Int) -> Int {
  claim 0 <= result

  if line <= 0 or line > lines.size { return 0 }
  passage_on(lines, line - 1) + Int(lines[line - 1] is :heading(_))
}

// The passage has the heading's kind and character, and needs exactly the topics that it names.
pub spec fn is_passage_for(script: Script, passage: Passage, heading: Heading, line: Int) -> Bool {
  (passage.origin is :meeting(_)) == heading.is_meeting
    and passage.origin.speaker() is some(speaker)
    and speaker.line == line
    and script.is_called(speaker.character, heading.character)
    and is_single_spaced(speaker.name, heading.character)
    and (every name in heading.names {
      any need in passage.needs { script.is_named(need, name) }
    })
    and every need in passage.needs {
      any name in heading.names { script.is_named(need, name) }
    }
}

// Here and below, `read` is how many of the lines have been read.
pub spec fn has_passages(lines: [Line], read: Int, script: Script) -> Bool {
  script.passages.size == passage_on(lines, read) + 1 and every index, line in lines {
    if index < read and line is :heading(heading) {
      id = passage_on(lines, index + 1)
      id < script.passages.size and is_passage_for(script, script.passages[id], heading, index + 1)
    }
  }
}

pub spec fn is_made_from(script: Script, highlight: Highlight, text: Str, pair: Pair) -> Bool {
  is_highlight(text, pair)
    and script.is_named(highlight.topic, mark_at(text, pair).name)
    and is_single_spaced(highlight.wording, mark_at(text, pair).wording)
}

// Each highlight is a closed mark on its line, in the passage that the line belongs to.
pub spec fn invents_no_highlight(lines: [Line], script: Script) -> Bool {
  every id, passage in script.passages {
    every highlight in passage.highlights {
      1 <= highlight.line <= lines.size
        and passage_on(lines, highlight.line) == id
        and lines[highlight.line - 1] is :dialogue(text)
        and any pair: Pair { is_made_from(script, highlight, text, pair) }
    }
  }
}

pub spec fn has_highlights_of(script: Script, id: Int, text: Str, line: Int) -> Bool {
  0 <= id < script.passages.size and every pair: Pair {
    if is_highlight(text, pair) {
      any highlight in script.passages[id].highlights {
        highlight.line == line and is_made_from(script, highlight, text, pair)
      }
    }
  }
}

pub spec fn misses_no_highlight(lines: [Line], read: Int, script: Script) -> Bool {
  every index, line in lines {
    if index < read and line is :dialogue(text) {
      has_highlights_of(script, passage_on(lines, index + 1), text, index + 1)
    }
  }
}

pub spec fn reports(mark: BrokenMark, found: Fault, text: Str, line: Int) -> Bool {
  mark.line == line
    and mark.fault == found.fault
    and found.at <= text.size
    and mark.column == text.bytes[..found.at].char_count() + 1
}

pub spec fn invents_no_fault(lines: [Line], marks: [BrokenMark]) -> Bool {
  every mark in marks {
    1 <= mark.line <= lines.size and lines[mark.line - 1] is :dialogue(text) and any found: Fault {
      is_fault(text, found) and reports(mark, found, text, mark.line)
    }
  }
}

pub spec fn has_faults_of(marks: [BrokenMark], text: Str, line: Int) -> Bool {
  every found: Fault {
    if is_fault(text, found) {
      any mark in marks { reports(mark, found, text, line) }
    }
  }
}

pub spec fn misses_no_fault(lines: [Line], read: Int, marks: [BrokenMark]) -> Bool {
  every index, line in lines {
    if index < read and line is :dialogue(text) { has_faults_of(marks, text, index + 1) }
  }
}

pub spec fn keeps_unclosed_of(plain_texts: [PlainText], id: Int, text: Str, line: Int) -> Bool {
  every at in 0..text.size {
    if is_unclosed(text, at) {
      any plain in plain_texts {
        plain.passage == id and plain.line == line and any span: Span {
          runs_from(text, span, at) and plain.text.bytes == text.bytes[span.start..span.end]
        }
      }
    }
  }
}

// An unclosed highlight stays ordinary text of its passage.
pub spec fn keeps_unclosed(lines: [Line], read: Int, plain_texts: [PlainText]) -> Bool {
  every index, line in lines {
    if index < read and line is :dialogue(text) {
      keeps_unclosed_of(plain_texts, passage_on(lines, index + 1), text, index + 1)
    }
  }
}

pub spec fn names_topic(line: Line, name: Str) -> Bool {
  match line {
    :heading(heading) => any each in heading.names { is_same_name(each, name) }
    :dialogue(text) => any pair: Pair {
      is_highlight(text, pair) and is_same_name(mark_at(text, pair).name, name)
    }
    :comment | :bad(_) => false
  }
}

pub spec fn names_character(line: Line, name: Str) -> Bool {
  line is :heading(heading) and is_same_name(heading.character, name)
}

pub spec fn invents_no_name(lines: [Line], script: Script) -> Bool {
  every name: Str {
    (not script.has_topic(name) or any line in lines { names_topic(line, name) })
      and (not script.has_character(name) or any line in lines { names_character(line, name) })
  }
}

pub spec fn has_just_the_names(lines: [Line], script: Script) -> Bool {
  every name: Str {
    script.has_topic(name) == (any line in lines { names_topic(line, name) })
      and script.has_character(name) == any line in lines { names_character(line, name) }
  }
}

// Some heading names this one's character, and each of its topics is highlighted or needed.
pub spec fn has_names_of(lines: [Line], heading: Heading) -> Bool {
  (any line in lines { names_character(line, heading.character) }) and every name in heading.names {
    any line in lines { names_topic(line, name) }
  }
}

pub spec fn is_read_up_to(lines: [Line], read: Int, parsed: Parsed) -> Bool {
  has_passages(lines, read, parsed.script)
    and invents_no_highlight(lines, parsed.script)
    and misses_no_highlight(lines, read, parsed.script)
    and invents_no_name(lines, parsed.script)
    and invents_no_fault(lines, parsed.broken_marks)
    and misses_no_fault(lines, read, parsed.broken_marks)
    and keeps_unclosed(lines, read, parsed.plain_texts)
}
