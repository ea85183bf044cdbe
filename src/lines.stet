// Splits a script into headings, comments and lines of dialogue.
import unicode
import ./escapes
import ./visible

// A script with one of these faults is refused, since a guess could give a wrong trail.
pub table LineFault | message: Str {
  not_utf8          | "this isn't UTF-8 text"
  lone_return       | "lines have to end with LF or CR LF, and not CR alone"
  other_break       | "this line holds a soft line break or a page break; make it a plain one"
  joined            | "this line holds a byte order mark, as if a joined file had no last line break"
  no_colon          | "a heading needs a colon, as in `> Rosa: faro`"
  no_character      | "the heading names no character"
  blank_topic       | "the heading is missing a topic"
  mark_in_heading   | "a heading's topics are written without [, ] or |"
  mark_in_character | "a heading's character is written without [ or ]"
  lost_heading      | "this reads like a heading: put it on its own line after >, or else end it with a full stop"
  mark_in_note      | `a [ in a note would count as dialogue: put the note on its own line, or else write \#`
}

// `>` starts a reply, and `>>` a meeting. Only a meeting may name no topic.
pub data Heading { is_meeting: Bool, character: Str, names: List<Str> }
pub type Line = heading(Heading) | comment | dialogue(Str) | bad(LineFault)

pub fn split(input: [u8]) -> List<Line> {
  // No line is lost or moved.
  spec parts = input.parts('\n')
  claim result.size == parts.size and every index, line in result { is_read_as(parts[index], line) }

  var lines = List<Line>()
  for bytes in input.split('\n').list() {
    lines.push(classify(bytes) catch fault { :bad(fault) })
  }

  lines
}

spec fn is_read_as(bytes: [u8], line: Line) -> Bool {
  if line is :bad(_) { classify(bytes) fails _ } else { classify(bytes) returns it and it == line }
}

pub fn classify(bytes: [u8]) -> Line {
  // Any line may start with a byte order mark, since a script may be several files joined together.
  text = (bytes.utf8() else fail LineFault.not_utf8).trim_prefix("\u{feff}")
  trimmed = visible.trim(text)
  for char in trimmed.chars {
    if seam_fault(char) is some(fault) { fail fault }
  }

  if trimmed.strip_prefix(">") is some(heading) { return :heading(read_heading(heading)) }
  if trimmed.starts_with("#") { :comment } else { :dialogue(text) }
}

// What follows one of these may have been meant as a line of its own, such as a heading.
fn seam_fault(char: Char) -> LineFault? {
  match char {
    '\r' => :lone_return
    '\u{b}' | '\u{c}' | '\u{85}' | '\u{2028}' | '\u{2029}' => :other_break
    '\u{feff}' => :joined
    else => none
  }
}

// Returns the heading that a line of dialogue would be, had it lost its `>` or its line break.
pub fn heading_in(dialogue: Str) -> Heading? {
  var start = 0
  for at, byte in dialogue.bytes {
    if byte == '>' and not escapes.is_sign_escaped(dialogue, at) { start = at + 1 }
  }

  read_heading(dialogue[start..]) catch _ { none }
}

// Only a whole line is a comment, so a note at the end of one is still dialogue. A `[` there would
// teach a topic that the player never sees, or be reported as a broken highlight.
pub fn has_mark_in_note(dialogue: Str) -> Bool {
  start = note_start(dialogue) else return false
  for at in start..dialogue.size {
    if dialogue[at] == '[' and not escapes.is_bracket_escaped(dialogue, at) { return true }
  }

  false
}

// A writer may have meant a note to start at a `#` after whitespace. One that's before a digit is a
// number sign.
fn note_start(dialogue: Str) -> Size? {
  for at, byte in dialogue.bytes {
    if byte != '#' { continue }
    if visible.last_char(dialogue[..at]) is some(before)
        and before.is_space()
        and visible.first_char(dialogue[at + 1..]) is not some('0'..='9') {
      return at
    }
  }

  none
}

// The text is what follows the first `>`.
fn read_heading(text: Str) -> Heading {
  (_, shown) = unicode.split_prefix_where(text, visible.is_invisible)
  is_meeting = shown.starts_with(">")
  (character, topics) = (if is_meeting { shown[1..] } else { text }).cut(':')
  if topics is none and not is_meeting { fail LineFault.no_colon }
  if visible.is_blank(character) { fail LineFault.no_character }

  names: List<Str> = if topics is some(listed) { read_topics(listed) } else { [] }
  if character.has('[') or character.has(']') { fail LineFault.mark_in_character }
  Heading { is_meeting, character, names }
}

fn read_topics(text: Str) -> List<Str> {
  if text.bytes.any(byte => byte is '[' | ']' | '|') { fail LineFault.mark_in_heading }

  names = text.split('+').list()
  if names.any(name => visible.is_blank(name)) { fail LineFault.blank_topic }
  names
}
