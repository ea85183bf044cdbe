# Notes

## Open questions
None.

## Rules that must always hold
1. A topic becomes known only through the opening scene, or a reply or a meeting that the player can
   already reach.
2. A reply or a meeting is called unreachable only if no way of playing reaches it.
3. Every topic that can be learned and every character who can be met has a trail. It works when
   followed in order, never has the same question or meeting twice, and meets each character before
   asking them, if the script has meetings.
4. An unclosed highlight stays ordinary text, unlocks nothing and is reported with its line.
5. A mention without a highlight unlocks nothing, and is pointed out if the player may not know its
   topic yet.
6. In a script with meetings, no reply is heard, and nothing is learned from it, before its
   character is met.
7. Grouping a trail by character only reorders its steps. None is added, lost or repeated, each
   teaches the same topics, and the first and the last stay where they are.
8. A trail whose steps are already together by character, when they go by round and then by line,
   keeps that order. Rules 7 and 8 are about the steps before those heard together become one.
9. A script is refused only for a lost heading, a `[` in a note or a fault in the first rule below.
10. No control code or direction mark from a script is printed.

## Other rules
- A script gets no report if it has a malformed heading or invalid UTF-8, or if a line has another
  kind of line break (CR, VT, FF, U+0085, U+2028 or U+2029) or a byte order mark in its middle. Each
  such line is named on standard error.
- A lost heading is looked for in the opening scene too, and a meeting's heading names its character
  as a reply's does. A malformed one names nobody. `Rosa: faro.` is refused if `faro.` is a topic.
- A `[` in a note gets the script refused even if it's never closed. The line's highlights still
  count as topics when lost headings are looked for. A line with both faults is named once, as a lost
  heading.
- A byte order mark at the start of any line is ignored, so files can be joined into one script, if
  each ends with a line break.
- Invisible characters, such as a zero-width space or a control code, are ignored at a line's ends,
  beside a `#` or a `>`, and when names are compared or searched for. A mark that holds nothing else
  is blank.
- A stray `]`, a highlight with a blank wording or topic, and one with two `|` are reported and stay
  ordinary text, like an unclosed one. In `[a [b]`, only `b` is highlighted.
- A backslash can't itself be escaped, and doesn't escape `|`. A heading can't name a topic that has
  a bracket in it, and a `#` in a heading doesn't start a comment.
- A meeting's heading is refused for the same faults as a reply's, except that it needs no colon.
  Either heading is refused if its character has `[` or `]`, even after a backslash.
- Only invisible characters may stand between a meeting's two `>`. `> > Rosa: faro` is a reply.
- A character's name isn't a topic, and is printed as the heading in question spells it.
- `O’Higgins` and `O'Higgins` are two names.
- A meeting is still heard if its character was already met.
- A reply or a greeting may be empty. None replaces another, and nothing is forgotten. If two
  replies, or two meetings, have the same character and topics, the player hears both, so a
  highlight in one excuses a mention in the other. A meeting and a reply are never heard together.
- A topic is any name that's highlighted or that a heading needs. It's printed as it was first
  spelled. One with a `+` in its name can be learned, but no heading can name it.
- A trail learns each topic in its earliest round, from the first such reply or meeting in the
  script, and meets each character that it asks in the same way. It isn't always the trail with the
  fewest questions. Its steps name only the topics that it uses, in the order that a question or a
  meeting first needs them in the trail as it's printed.
- A trail starts with the opening scene. Its other steps are put by round and then by line, and then
  grouped into visits to one character, which go in the order of their last steps. A step joins the
  visit of its character's next step, unless an earlier visit needs a topic that it teaches. Then it
  ends a visit of its own. Last, steps that are heard together become one, and nothing is regrouped.
- A script with any meeting gets MEETING TRAILS, even if nobody can be met. It has the trail to each
  character's earliest meeting, by that meeting's round and then its line.
- If a reply's character is never met, that's the first reason why it's unreachable, with the line
  of their first meeting if they have any.
- A mention is a topic's name, or a wording of five or more characters that hides it somewhere, as
  whole words within one line. Plurals aren't matched. A name doesn't count inside a longer name,
  nor a wording inside any longer phrase, but otherwise mentions may overlap.
- A mention is found with or without spaces beside its punctuation, though `Sr.Pérez` and
  `Sr. Pérez` are two topics. It belongs to the topic whose name it's spelled as, or else to the first
  name that it fits, or else to the first such wording.
- A highlight's bracket ends a word, so `[guarda]bosque` mentions `bosque`.
- Only a reply's or a greeting's first mention of each topic is pointed out. Unreachable ones are
  searched too. There, the player is taken to know the heading's topics, and whatever is unavoidable
  on the way to those of them that can be learned.
- In any reply whose character can be met, the player also knows whatever is unavoidable on the way
  to meeting them, by whichever meeting, greeting included.
- The report is in English. Invisible characters that aren't control codes or direction marks, such
  as a soft hyphen, are printed as written. The private characters U+10FE80 to U+10FEFF, which do
  count in a name, are shown as U+FFFD.
