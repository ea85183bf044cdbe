// Pairs up the square brackets in one line of dialogue.
import ./escapes

// Each position is a byte offset in the line.
pub data Pair { open: Size, close: Size }

pub data Brackets { pairs: List<Pair> = [], unclosed: List<Size> = [], unopened: List<Size> = [] }

// Whether `bracket` is at this position, with no backslash before it.
pub spec fn stands_at(line: [u8], at: Int, bracket: u8) -> Bool {
  0 <= at < line.size and line[at] == bracket and (at == 0 or line[at - 1] != '\\')
}

pub spec fn has_no_bracket(line: [u8], start: Int, end: Int) -> Bool {
  every at in start..end {
    not stands_at(line, at, '[') and not stands_at(line, at, ']')
  }
}

pub spec fn is_pair(line: [u8], open: Int, close: Int) -> Bool {
  open < close
    and stands_at(line, open, '[')
    and stands_at(line, close, ']')
    and has_no_bracket(line, open + 1, close)
}

pub spec fn is_unclosed(line: [u8], open: Int) -> Bool {
  stands_at(line, open, '[') and every close in 0..line.size { not is_pair(line, open, close) }
}

pub spec fn is_unopened(line: [u8], close: Int) -> Bool {
  stands_at(line, close, ']') and every open in 0..close { not is_pair(line, open, close) }
}

pub spec fn accounts_for(found: Brackets, open: Int) -> Bool {
  (any at in found.unclosed { at == open }) or any pair in found.pairs { pair.open == open }
}

// Brackets don't nest. In `[a [b]` the first is unclosed, so it can't swallow the highlight after
// it.
pub fn pair_up(line: [u8]) -> Brackets {
  claim every pair in result.pairs { is_pair(line, pair.open, pair.close) }

  // No opening bracket is overlooked.
  claim every at in 0..line.size {
    if stands_at(line, at, '[') { accounts_for(result, at) }
  }

  // So no pair is either, and they come in order.
  claim every pair: Pair {
    if is_pair(line, pair.open, pair.close) { result.pairs.has(pair) }
  }

  claim every later in 0..result.pairs.size {
    every earlier in 0..later { result.pairs[earlier].close < result.pairs[later].open }
  }

  // Exactly the brackets that have no partner are listed.
  claim every at in result.unclosed { is_unclosed(line, at) }
  claim every at in 0..line.size {
    if is_unclosed(line, at) { result.unclosed.has(at) }
  }

  claim every at in result.unopened { is_unopened(line, at) }
  claim every at in 0..line.size {
    if is_unopened(line, at) { result.unopened.has(at) }
  }

  var found = Brackets {}
  var pending: Size? = none
  for at, byte in line {
    invariant if pending is some(open) {
      open < at and stands_at(line, open, '[') and has_no_bracket(line, open + 1, at)
    }

    invariant every open in 0..at {
      if stands_at(line, open, '[') { pending == open or accounts_for(found, open) }
    }

    invariant every pair in found.pairs { pair.close < (pending else at) }
    invariant every open in 0..at {
      if stands_at(line, open, '[') and has_no_bracket(line, open + 1, at) { pending == open }
    }

    if escapes.is_bracket_escaped(line, at) { continue }
    if byte == '[' {
      if pending is some(open) { found.unclosed.push(open) }
      pending = at
    } else if byte == ']' {
      if pending is some(open) {
        found.pairs.push(Pair { open, close: at })
      } else {
        found.unopened.push(at)
      }

      pending = none
    }
  }

  if pending is some(open) { found.unclosed.push(open) }
  found
}

expect pair_up("") == Brackets {}
expect pair_up("[a][b]").pairs == [Pair { open: 0, close: 2 }, Pair { open: 3, close: 5 }]
expect pair_up("a [b") == Brackets { unclosed: [2] }
expect pair_up("[a [b]") == Brackets { pairs: [Pair { open: 3, close: 5 }], unclosed: [0] }
expect pair_up("]a[") == Brackets { unclosed: [2], unopened: [0] }
expect pair_up(`\[a\]`) == Brackets {}
expect pair_up(`[a\]`) == Brackets { unclosed: [0] }
