// The forms of a topic's name, a character's name or a wording. Each is for one job:
//
//   single_spaced  keeping it       whitespace is tidied, and all else stays
//   as_read        measuring it     no invisible characters, and no backslash before `#` or `>`
//   key_of         comparing it     as it's read, single-spaced, and in one case and Unicode form
//   as_written     giving advice    no control codes or direction marks
//   as_shown       printing it      as it's written, and with no escape's backslash
import unicode
import ./escapes
import ./visible

pub fn single_spaced(text: Str) -> Text { unicode.words(text).join(" ") }

pub spec fn is_single_spaced(spaced: Str, text: Str) -> Bool {
  single_spaced(text) returns _ and single_spaced(text) == spaced
}

pub fn as_read(text: Str) -> Text {
  var kept = ""
  for char in text.chars {
    if not visible.is_invisible(char) { kept.push_char(char) }
  }

  escapes.unescape_signs(kept)
}

// Accents count, since "papa" isn't "papá".
pub fn key_of(name: Str) -> Text { unicode.name_key(single_spaced(as_read(name))) }

pub spec fn is_same_name(one: Str, other: Str) -> Bool {
  key_of(one) returns _ and key_of(other) returns _ and key_of(one) == key_of(other)
}

fn is_control(char: Char) -> Bool { char.is_unsafe_to_print() and visible.is_invisible(char) }

// The text is single-spaced. It keeps its escapes, so that it can be pasted into the script.
pub fn as_written(text: Str) -> Text {
  if not text.chars.any(is_control) { return text }
  var kept = ""
  for char in text.chars {
    if not is_control(char) { kept.push_char(char) }
  }

  single_spaced(kept)
}

// This is what the player sees.
pub fn as_shown(text: Str) -> Text { escapes.unescape_all(as_written(text)) }
