// What a backslash escapes. It makes a bracket, or one of the signs `#` and `>`, ordinary
// punctuation. Before anything else it's an ordinary character, and it can't itself be escaped.
//
// Brackets and signs differ in two ways:
// - A backslash has to touch a bracket, but invisible characters may stand between it and a sign.
// - When names are compared or searched for, `\#` is `#` and `\>` is `>`. A bracket keeps its
//   backslash, since a name has only that way to write one.
//
// Comments, headings and notes start at a sign that begins its line or follows whitespace. An
// escaped one does neither, so `lines` needn't ask here about those.
import unicode
import ./visible

pub fn is_sign(char: Char) -> Bool { char is '#' | '>' }

// These two take the byte offset of a bracket or a sign.
pub fn is_bracket_escaped(line: [u8], at: Size) -> Bool { at > 0 and line[at - 1] == '\\' }
pub fn is_sign_escaped(line: Str, at: Size) -> Bool { visible.last_char(line[..at]) == '\\' }

// The text has to have lost its invisible characters already.
pub fn unescape_signs(text: Str) -> Text { text.replace(`\#`, "#").replace(`\>`, ">") }

// Drops each escape's backslash, and keeps any invisible characters after it. This can treat
// brackets like signs because it's only given names and wordings, whose brackets are all escaped.
pub fn unescape_all(take text: Text) -> Text {
  if not text.has('\\') { return text }
  var kept = ""
  for (at, char) in unicode.char_indices(text) {
    is_escape = char == '\\'
      and visible.first_char(text[at + 1..]) is some(next)
      and (is_sign(next) or next is '[' | ']')
    if not is_escape { kept.push_char(char) }
  }

  kept
}

expect is_bracket_escaped(`\\[`, 2) and not is_bracket_escaped("\\\u{200b}[", 4)
expect is_sign_escaped(`\\>`, 2) and is_sign_escaped("\\\u{200b}>", 4)
expect unescape_signs(`\# \> \[ \] \| \\#`) == `# > \[ \] \| \#`
expect unescape_all(`\# \> \[ \] \| \\#`) == `# > [ ] \| \#`
