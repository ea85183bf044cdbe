# Notes

## Rules that must always hold
1. A topic becomes known only through the opening scene, or a reply or a meeting that the player can
   already reach. In a script with meetings, no reply is heard before its character is met.
2. A reply or a meeting is called unreachable only if no way of playing reaches it.
3. Every topic that can be learned and every character who can be met has a trail. It works when
   followed in order, never has the same question or meeting twice, and meets each character before
   asking them, if the script has meetings.
4. Grouping a trail by character only reorders its steps. Each teaches the same topics, the first and
   the last stay where they are, and steps that are already together by character, when they go by
   round and then by line, keep that order. Only then do steps that are heard together become one,
   and nothing is regrouped after that.
5. An unclosed highlight stays ordinary text, unlocks nothing and is reported with its line.
6. A mention without a highlight unlocks nothing, and is pointed out if the player may not know its
   topic yet.
7. A script is refused only for a malformed heading, a lost heading, a `[` in a note, invalid UTF-8,
   or a byte order mark or another kind of line break (CR, VT, FF, U+0085, U+2028 or U+2029) in the
   middle of a line. It gets no report, and each such line is named once on standard error.
8. No control code or direction mark from a script is printed.

## Other rules

### Reading a script
- A byte order mark at the start of any line is ignored, so files can be joined into one script, if
  each ends with a line break.
- Invisible characters, such as a zero-width space or a control code, are ignored at a line's ends,
  beside a `#` or a `>`, and in a mention. Only they may stand between a meeting's two `>`, so
  `> > Rosa: faro` is a reply.
- A stray `]`, a highlight with two `|`, and one whose wording or topic is blank or invisible are
  reported and stay ordinary text, like an unclosed one. In `[a [b]`, only `b` is highlighted.
- A backslash can't itself be escaped, and doesn't escape `|`. It has to touch a bracket to escape it,
  with not even an invisible character in between.
- A heading is malformed if it's a reply's and has no colon, if its character or one of its topics is
  blank, if it has a bracket, even after a backslash, or if its topics have a `|`. So a topic with a
  bracket or a `+` in its name can be learned, but no heading can name it.
- A `#` in a heading doesn't start a comment.
- A lost heading is looked for in the opening scene too. Its character may be named by a reply's
  heading or a meeting's, but not by a malformed one. `Rosa: faro.` is refused if `faro.` is a topic.
- A `[` in a note gets the script refused even if it's never closed. The line's highlights still
  count as topics when lost headings are looked for, and a line with both faults is named as a lost
  heading.
- A topic is any name that's highlighted or that a heading needs. A character's name isn't one.

### Playing it
- A reply may be empty. No reply or greeting replaces another, and nothing is forgotten.
- A meeting is still heard if its character was already met, and is never heard together with a reply.

### Trails
- A trail learns each topic in its earliest round, from the first such reply or meeting in the
  script, and meets each character that it asks in the same way. It isn't always the trail with the
  fewest questions. Its steps name only the topics that it uses.
- Where a trail has to come back to a character, a step joins the visit of that character's next
  step, unless an earlier visit needs a topic that it teaches. Then it ends a visit of its own. Visits
  go in the order of their last steps.
- A script with any meeting gets MEETING TRAILS, even if nobody can be met. It has the trail to each
  character's earliest meeting, by that meeting's round and then its line.

### Mentions
- A mention is a topic's name, or a wording of five or more characters that hides it somewhere, as
  whole words. A highlight's bracket ends a word, so `[guarda]bosque` mentions `bosque`.
- A name doesn't count inside a longer name, nor a wording inside any longer phrase, but otherwise
  mentions may overlap.
- A mention is found with or without spaces beside its punctuation, though `Sr.Pérez` and
  `Sr. Pérez` are two topics. It belongs to the topic whose name it's spelled as, or else to the first
  name that it fits, or else to the first such wording.
- Only a reply's or a greeting's first mention of each topic is pointed out. A highlight in one that's
  heard with it excuses the mention.
- Unreachable replies and greetings are searched too. There, the player is taken to know the
  heading's topics, and whatever is unavoidable on the way to those of them that can be learned.
- In any reply whose character can be met, the player also knows whatever is unavoidable on the way
  to meeting them, by whichever meeting, greeting included.

### The report
- A topic is printed as it was first spelled, and a character as the heading in question spells them.
- Invisible characters that aren't control codes or direction marks, such as a soft hyphen, are
  printed as written. The private characters U+10FE80 to U+10FEFF, which do count in a name, are
  shown as U+FFFD.
- If a reply's character is never met, that's the first reason why it's unreachable, with the line
  of their first meeting if they have any.
