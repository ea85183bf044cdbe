// Pasted text may hold characters that an editor doesn't show, such as a zero-width space or a soft
// hyphen. A script means what its writers can see.
import unicode

// Whitespace isn't counted, since it separates words.
pub fn is_invisible(char: Char) -> Bool {
  unicode.is_default_ignorable(char) or (unicode.category(char) is :control and not char.is_space())
}

// Drops whitespace and invisible characters from both ends.
pub fn trim(text: Str) -> Str {
  unicode.trim_where(text, char => char.is_space() or is_invisible(char))
}

pub fn is_blank(text: Str) -> Bool { trim(text).is_empty() }

// These two skip invisible characters, but not whitespace.
pub fn first_char(text: Str) -> Char? { text.chars.first_where(char => not is_invisible(char)) }

pub fn last_char(text: Str) -> Char? {
  var shown = unicode.split_suffix_where(text, is_invisible).0
  shown.next_back()
}
