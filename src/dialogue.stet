// Reads one line of dialogue into highlights, broken marks and ordinary text.
import unicode
import ./brackets { Pair, is_pair, is_unclosed, is_unopened, stands_at }
import ./visible

// A mark with one of these faults stays ordinary text.
pub table MarkFault | message: Str {
  unclosed          | "this [ is never closed"
  unopened          | "this ] closes nothing"
  blank             | "this highlight has a blank wording or topic"
  extra_bar         | "this highlight has more than one |"
}

// Each position is a byte offset in the line.
pub data Fault { at: Size, fault: MarkFault }
pub data Span { start: Size, end: Size }

pub data Dialogue {
  highlights: List<Pair> = [],
  faults: List<Fault> = [],  // In the line's order.
  plain: List<Span> = [],    // What stands before, between and after the highlights.
}

// The parts of `[wording|name]`. In `[name]`, they're the same.
pub data Mark { wording: Str, name: Str }

pub fn mark_at(text: Str, pair: Pair) -> Mark {
  proved require is_pair(text, pair.open, pair.close)
  claim never panics
  claim terminates

  (shown, hidden) = text[pair.open + 1..pair.close].cut('|')
  Mark { wording: unicode.trim(shown), name: unicode.trim(hidden else shown) }
}

pub fn Mark.fault(self) -> MarkFault? {
  if @name.has('|') { return :extra_bar }
  if visible.is_blank(@wording) or visible.is_blank(@name) { :blank } else { none }
}

pub spec fn is_highlight(text: Str, pair: Pair) -> Bool {
  is_pair(text, pair.open, pair.close) and mark_at(text, pair).fault() is none
}

pub spec fn is_fault(text: Str, found: Fault) -> Bool {
  match found.fault {
    :unclosed => is_unclosed(text, found.at)
    :unopened => is_unopened(text, found.at)
    :blank | :extra_bar => any pair: Pair {
      pair.open == found.at
        and is_pair(text, pair.open, pair.close)
        and mark_at(text, pair).fault() == found.fault
    }
  }
}

// The span holds this position, and goes on to the next `[` at least, or else to the line's end.
pub spec fn runs_from(text: Str, span: Span, at: Int) -> Bool {
  span.start <= at < span.end <= text.size
    and (span.end == text.size or stands_at(text, span.end, '['))
}

pub fn read(text: Str) -> Dialogue {
  claim every pair in result.highlights { is_highlight(text, pair) }
  claim every pair: Pair {
    if is_highlight(text, pair) { result.highlights.has(pair) }
  }

  claim every found in result.faults { is_fault(text, found) }
  claim every found: Fault {
    if is_fault(text, found) { result.faults.has(found) }
  }

  // An unclosed highlight stays ordinary text.
  claim every at in 0..text.size {
    if is_unclosed(text, at) {
      any span in result.plain { runs_from(text, span, at) }
    }
  }

  found = brackets.pair_up(text)
  var highlights = List<Pair>()
  var faults = List<Fault>()
  for done, pair in found.pairs {
    invariant every each in highlights { is_highlight(text, each) }
    invariant every each in faults { is_fault(text, each) }
    invariant every each in found.pairs[..done] {
      if mark_at(text, each).fault() is some(fault) {
        faults.has(Fault { at: each.open, fault })
      } else {
        highlights.has(each)
      }
    }

    if mark_at(text, pair).fault() is some(fault) {
      faults.push(Fault { at: pair.open, fault })
    } else {
      highlights.push(pair)
    }
  }

  prove every pair: Pair {
    if is_highlight(text, pair) { highlights.has(pair) }
  }

  Dialogue {
    highlights,
    faults: in_order(faults, found.unclosed, found.unopened),
    plain: plain_spans(text, highlights),
  }
}

// Joins the three kinds of fault, and sorts them by position.
fn in_order(of_pairs: [Fault], unclosed: [Size], unopened: [Size]) -> List<Fault> {
  claim every each in result {
    of_pairs.has(each)
      or (each.fault is :unclosed and unclosed.has(each.at))
      or (each.fault is :unopened and unopened.has(each.at))
  }

  claim every each in of_pairs { result.has(each) }
  claim every at in unclosed { result.has(Fault { at, fault: :unclosed }) }
  claim every at in unopened { result.has(Fault { at, fault: :unopened }) }

  faults = of_pairs
    + unclosed.map(at => Fault { at, fault: :unclosed })
    + unopened.map(at => Fault { at, fault: :unopened })
  faults.sorted_by(each => each.at)
}

fn plain_spans(text: Str, highlights: [Pair]) -> List<Span> {
  proved require every pair in highlights { is_pair(text, pair.open, pair.close) }
  claim every at in 0..text.size {
    if is_unclosed(text, at) {
      any span in result { runs_from(text, span, at) }
    }
  }

  var spans = List<Span>(), start: Size = 0
  for pair in highlights {
    spans.push(Span { start, end: pair.open })
    start = pair.close + 1
  }

  spans.push(Span { start, end: text.size })
  spans
}
