# Notes

## Open questions
- SPEC.md gives no script format. Do the writers already have one? This program's uses only
  punctuation, so that it suits a script in any language.
- Can one reply replace another in the game? Here none does: `Rosa: faro` and `Rosa: faro + llave`
  are separate questions, every character can always be asked, and no topic is ever forgotten. Two
  replies with the same heading are both heard. If the game plays only one, a trail may fail.
- Should a bracket in a heading's character be refused? `> Rosa [enojada: faro` is taken as a name,
  so its brackets teach nothing and aren't reported.
- Should a topic with a `+` be refused, or have an escape? No heading can name it.
- Should `O’Higgins` and `O'Higgins` be one topic? Here they're two.
- Should "faros" be a mention of `faro`, and a wording that hides two topics a mention of both?
  Either would find more forgotten highlights, and give more false alarms.
- How large do the scripts get? Finding mentions is slow beyond a few thousand topics.

## Rules that must always hold
1. A topic becomes known only through the opening scene or a reply that the player can already reach.
2. A reply is called unreachable only if no way of playing reaches it.
3. Every topic that can be learned has a hint trail, and the trail works when followed in order.
4. An unclosed highlight stays ordinary text, unlocks nothing and is reported with its line.
5. A mention without a highlight unlocks nothing, and is pointed out if the player may not know its
   topic yet.

## Other rules
- A script gets no report if it has a malformed heading or invalid UTF-8, or if a line has another
  kind of line break (CR, VT, FF, U+0085, U+2028 or U+2029) or a byte order mark in its middle. Each
  such line is named on standard error.
- A byte order mark at the start of any line is ignored, so files can be joined into one script, if
  each ends with a line break.
- Invisible characters, such as a zero-width space or a control code, are ignored at a line's ends,
  and when names are compared or searched for. A mark that holds nothing else is blank.
- A stray `]`, a highlight with a blank wording or topic, and one with two `|` are reported and stay
  ordinary text, like an unclosed one. In `[a [b]`, only `b` is highlighted.
- A backslash can't itself be escaped, and doesn't escape `|`. A heading can't name a topic that has
  a bracket in it, and a `#` in a heading doesn't start a comment.
- A reply may be empty. If two replies have the same character and topics, the player hears both,
  so a highlight in one excuses a mention in the other.
- A topic is any name that's highlighted or is in a heading. It's printed as it was first spelled.
  One with a `+` in its name can be learned, but no heading can name it.
- A trail learns each topic in its earliest round, from the first such reply in the script. It isn't
  always the trail with the fewest questions. Its steps name only the topics that it uses, in the
  order that it first asks about them.
- A mention is a topic's name, or a wording of five or more characters that hides it somewhere, as
  whole words within one line. Plurals aren't matched. A name doesn't count inside a longer name,
  nor a wording inside any longer phrase, but otherwise mentions may overlap. A phrase with several
  meanings is taken as a name, or else as its first use.
- A highlight's bracket ends a word, so `[guarda]bosque` mentions `bosque`.
- Only a reply's first mention of each topic is pointed out. Unreachable replies are searched too.
  There, the player is taken to know the heading's topics, and whatever is unavoidable on the way
  to those of them that can be learned.
- The report is in English, and shows a script's control characters as U+FFFD.
