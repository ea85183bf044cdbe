// Why each line keeps the parsed script faithful.
part of parser

proof fn chars_add_up(text: [u8], middle: Int, end: Int) {
  require 0 <= middle <= end <= text.size
  claim text[..end].char_count() == text[..middle].char_count() + text[middle..end].char_count()
  decreases end

  if middle < end { chars_add_up(text, middle, end - 1) }
}

spec fn adds_passage(before: Script, after: Script, heading: Heading, line: Int) -> Bool {
  after.keeps_names_of(before)
    and after.passages.size == before.passages.size + 1
    and (every id, passage in before.passages { after.passages[id] == passage })
    and after.last_highlights().size == 0
    and faithful.is_passage_for(after, after.passages[before.passages.size], heading, line)
}

spec fn adds_highlights(
  before: Script,
  after: Script,
  pairs: [Pair],
  text: Str,
  line: Int,
) -> Bool {
  kept = before.last_highlights()
  all = after.last_highlights()
  after.keeps_names_of(before)
    and after.grows_last_passage_of(before)
    and all.size == kept.size + pairs.size
    and every at, highlight in all {
      if at < kept.size {
        highlight == kept[at]
      } else {
        highlight.line == line
          and faithful.is_made_from(after, highlight, text, pairs[at - kept.size])
      }
    }
}

spec fn adds_only_names_of(before: Script, after: Script, line: Line) -> Bool {
  every name: Str {
    (not after.has_topic(name) or before.has_topic(name) or faithful.names_topic(line, name))
      and (not after.has_character(name)
        or before.has_character(name)
        or faithful.names_character(line, name))
  }
}

proof fn misses_no_name(all: [Line], parsed: Parsed) {
  require faithful.is_read_up_to(all, all.size, parsed)
  claim faithful.has_just_the_names(all, parsed.script)
}

proof fn after_heading(all: [Line], index: Int, heading: Heading, before: Script, after: Script) {
  require 0 <= index < all.size and all[index] is :heading(it) and it == heading
  require adds_passage(before, after, heading, index + 1)
  require faithful.has_passages(all, index, before)
  require faithful.invents_no_highlight(all, before),
    faithful.misses_no_highlight(all, index, before)
  claim faithful.has_passages(all, index + 1, after)
  claim faithful.invents_no_highlight(all, after)
  claim faithful.misses_no_highlight(all, index + 1, after)
}

proof fn after_highlights(
  all: [Line],
  index: Int,
  text: Str,
  pairs: [Pair],
  before: Script,
  after: Script,
) {
  require 0 <= index < all.size and all[index] is :dialogue(it) and it == text
  require every pair: Pair {
    if dialogue.is_highlight(text, pair) { pairs.has(pair) }
  }

  require adds_highlights(before, after, pairs, text, index + 1)
  require faithful.has_passages(all, index, before)
  require faithful.invents_no_highlight(all, before),
    faithful.misses_no_highlight(all, index, before)
  claim faithful.has_passages(all, index + 1, after)
  claim faithful.invents_no_highlight(all, after)
  claim faithful.misses_no_highlight(all, index + 1, after)
}

proof fn after_faults(
  all: [Line],
  index: Int,
  text: Str,
  faults: [Fault],
  before: [BrokenMark],
  added: [BrokenMark],
) {
  require 0 <= index < all.size and all[index] is :dialogue(it) and it == text
  require every found in faults { dialogue.is_fault(text, found) }
  require every found: Fault {
    if dialogue.is_fault(text, found) { faults.has(found) }
  }

  require added.size == faults.size
  require every at in 0..faults.size { faithful.reports(added[at], faults[at], text, index + 1) }
  require faithful.invents_no_fault(all, before), faithful.misses_no_fault(all, index, before)
  claim faithful.invents_no_fault(all, before + added)
  claim faithful.misses_no_fault(all, index + 1, before + added)
}

proof fn after_plain(all: [Line], index: Int, text: Str, before: [PlainText], added: [PlainText]) {
  require 0 <= index < all.size and all[index] is :dialogue(it) and it == text
  require faithful.keeps_unclosed_of(added, faithful.passage_on(all, index + 1), text, index + 1)
  require faithful.keeps_unclosed(all, index, before)
  claim faithful.keeps_unclosed(all, index + 1, before + added)
}

proof fn bracket_is_not_blank(text: Str, at: Int) {
  require 0 <= at < text.size and text[at] == '['
  claim not text.is_blank()

  utf8_chars_cut(text, at)
}
