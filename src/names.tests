import ./games { invisible_chars }
import ./parser
import ./report { whole_report }

// Part of a name as it's written in a script, shown in a trail and given in advice.
data Spelling { written: Text, shown: Text, advised: Text }

const spellings: List<Spelling> = [
  Spelling { written: "ñ\u{ad}u", shown: "ñ\u{ad}u", advised: "ñ\u{ad}u" },
  Spelling { written: "\t", shown: " ", advised: " " },
  Spelling { written: "\u{1b}", shown: "", advised: "" },
  Spelling { written: " \u{200e} ", shown: " ", advised: " " },
  Spelling { written: `\#`, shown: "#", advised: `\#` },
  Spelling { written: `\>`, shown: ">", advised: `\>` },
  Spelling { written: `\[`, shown: "[", advised: `\[` },
  Spelling { written: `\]`, shown: "]", advised: `\]` },
  Spelling { written: `\n`, shown: `\n`, advised: `\n` },
  Spelling { written: `\\#`, shown: `\#`, advised: `\\#` },
  Spelling { written: "\\\u{200e}#", shown: "#", advised: `\#` },
  Spelling { written: "\\\u{200b}>", shown: "\u{200b}>", advised: "\\\u{200b}>" },
]

// Returns the word with these parts on both sides of it.
fn wrapped(word: Str, parts: [Spelling]) -> Spelling {
  written = parts.map(part => part.written).join("")
  shown = parts.map(part => part.shown).join("")
  advised = parts.map(part => part.advised).join("")
  Spelling {
    written: "{written}{word}{written}",
    shown: "{shown}{word}{shown}".words().list().join(" "),
    advised: "{advised}{word}{advised}".words().list().join(" "),
  }
}

// Puts these parts in a name of every kind that the report prints.
fn check_spelling(parts: [Spelling]) {
  in_heading = parts.filter(part => part.shown is not "[" | "]")
  (faro, bote) = (wrapped("faro", in_heading), wrapped("bote", in_heading))
  (rosa, lucho) = (wrapped("Rosa", in_heading), wrapped("Lucho", in_heading))
  (llave, vieja) = (wrapped("llave", parts), wrapped("vieja", parts))
  input = """
    [{faro.written}]
    >> {rosa.written}: {faro.written}
    [{vieja.written}|{llave.written}]
    > {lucho.written}: {bote.written}
    {vieja.written}
    > {rosa.written}: {faro.written}

    """
  expected = """
    HINT TRAILS (2)
      {faro.shown} (round 0)
        1. Watch the opening scene: learn {faro.shown} (line 1)
      {llave.shown} (round 1)
        1. Watch the opening scene: learn {faro.shown} (line 1)
        2. Meet {rosa.shown}, knowing {faro.shown}: learn {llave.shown} ("{vieja.shown}", line 3)

    MEETING TRAILS (1)
      {rosa.shown} (round 1)
        1. Watch the opening scene: learn {faro.shown} (line 1)
        2. Meet {rosa.shown}, knowing {faro.shown}

    UNREACHABLE REPLIES (1)
      line 4: Ask {lucho.shown} about {bote.shown}
        {lucho.shown} has no meeting
        {bote.shown} is never highlighted

    BROKEN HIGHLIGHTS (0)

    PROBABLY FORGOTTEN HIGHLIGHTS (2)
      line 5: write [{vieja.advised}|{llave.advised}]? The player may not know it yet
      line 7: write [{bote.advised}]? The player never learns it

    """
  expect whole_report(input + bote.written) == expected

  // Pasting the advice teaches the topics that it was about, and makes no new one.
  pasted = parser.parse(input + "[{bote.advised}] [{vieja.advised}|{llave.advised}]").script
  expect pasted.topics.size == 3
  expect pasted.passages[3].highlights.map(each => each.topic) == [2, 1]
}

test "any name is printed as the player sees it, and advice can be pasted" (picks: List<u8>) {
  check_spelling(picks.map(pick => spellings[Int(pick) % spellings.size]))
}

test "no control code or direction mark is printed, nor anything in its place" {
  for char in invisible_chars().filter(each => each.is_unsafe_to_print()) {
    check_spelling([
      Spelling { written: "{char} {char}a{char}b {char}", shown: " ab ", advised: " ab " },
    ])
  }
}
