# Conversation Keyword Trail

This command is for people who write an adventure game's dialogue. In their scripts, a highlighted
word becomes a topic that the player can ask other characters about, so one forgotten bracket can
shut off half of the game. The command plays a script from its opening scene, and works out which
conversations can ever be reached.

It prints a hint trail for each topic and for each character who has to be met. It also lists the
replies and meetings that can never be reached, the broken highlights, and the mentions that
probably should be highlighted.

## Running it

With Stet installed, run these from the project's folder. The first builds the program, and the
second prints the report that's shown under "Reading the report".

    stet build
    tmp/main examples/caleta.txt

Give your own script in place of the example, or `-` to read standard input. The exit code is 1 if a
reply or a meeting is unreachable or a highlight is broken, as in the example, whose mistakes are on
purpose. It's 2 if the script is refused or can't be read, or if the report can't be written, and
otherwise it's 0. Forgotten highlights are only advice, and don't change it.

## Writing a script

A script is UTF-8 text, whose lines end with LF or CR LF. This is examples/caleta.txt:

```text
# La caleta. Este guion trae errores a propósito.
La lancha te deja en el muelle. El [faro] está apagado y sube la [niebla].

> Doña Rosa: faro
Lo cuidaba [mi compadre|farero], pero se lo llevó el Caleuche.

> Don Lucho: farero + niebla
Salió con esta misma niebla, po. Ahí quedó su [bote], con la [llave adentro.

> Don Lucho: llave
Esa abre la [cueva] que hay bajo el faro.

> La Pincoya: Caleuche + cueva
Espéralo allí a medianoche.
```

| Write | For |
|-|-|
| Text before the first heading | The opening scene |
| `> Rosa: faro` | A heading. Rosa's reply about `faro` runs from here to the next one |
| `> Rosa: faro + llave` | A reply that needs all of these topics |
| `>> Rosa` | A heading for a meeting. Rosa's greeting runs from here to the next one, and may be empty |
| `>> Rosa: faro + llave` | A meeting that needs all of these topics |
| `[faro]` | A highlight, which teaches `faro`. It has to close on the same line |
| `[mi compadre\|farero]` | A highlight that shows "mi compadre" and teaches `farero` |
| `# …` at the start of a line | A comment |
| `\[`, `\]`, `\>`, `\#` | Ordinary punctuation |

Case, extra spaces and invisible characters don't matter in a topic or in a character's name.
Accents and punctuation do: `papa` isn't `papá`, and `O’Higgins` isn't `O'Higgins`.

A script with a malformed heading is refused, with exit code 2 and each bad line named. So is one
with either of these slips, which could give a false trail:
- **A lost heading.** A line of dialogue, or what follows its last unescaped `>`, reads like
  `Lucho: tesoro`, some heading names that character, and each of those topics is highlighted or
  needed somewhere. `Rosa: faro.` and `\> Rosa: faro` stay dialogue.
- **A `[` in a note,** as in `Hola. # TODO dar la [llave]`. A note starts at a `#` that follows
  whitespace and isn't followed by a digit 0–9. Put it on its own line, or write `\#` for dialogue.

## Reading the report

The example gets this report:

```text
HINT TRAILS (4)
  faro (round 0)
    1. Watch the opening scene: learn faro (line 2)
  niebla (round 0)
    1. Watch the opening scene: learn niebla (line 2)
  farero (round 1)
    1. Watch the opening scene: learn faro (line 2)
    2. Ask Doña Rosa about faro: learn farero ("mi compadre", line 5)
  bote (round 2)
    1. Watch the opening scene: learn faro (line 2), niebla (line 2)
    2. Ask Doña Rosa about faro: learn farero ("mi compadre", line 5)
    3. Ask Don Lucho about farero + niebla: learn bote (line 8)

UNREACHABLE REPLIES (2)
  line 10: Ask Don Lucho about llave
    llave is never highlighted
  line 13: Ask La Pincoya about Caleuche + cueva
    Caleuche is never highlighted
    cueva is only highlighted in unreachable replies, first on line 11

BROKEN HIGHLIGHTS (1)
  line 8, column 62: this [ is never closed

PROBABLY FORGOTTEN HIGHLIGHTS (2)
  line 5: write [Caleuche]? The player never learns it
  line 8: write [llave]? The player never learns it
```

Round 0 is the opening scene. In each later round, the player hears every reply whose topics were
learned in earlier ones. A plain mention is pointed out unless the player is sure to know its topic
by the end of that reply, whichever way they came. That's why "niebla" on line 8 isn't listed.

Names and wordings are printed as the player sees them, so `[sala \#1]` is `sala #1`. Advice keeps
the backslashes, so that it can be pasted into the script. Control codes and direction marks are
left out everywhere.

## Meetings

In a script with no meeting, everyone can be asked from the start. With any meeting, a character can
only be asked once they're met, by any one of their meetings, so a misspelled name shows up as
`Dona Rosa has no meeting`. A meeting that's never heard is listed among the unreachable replies.
This script has two meetings:

```text
La lancha te deja bajo el [faro].
>> Doña Rosa
Buenas. Cuidado con la [niebla].
> Doña Rosa: faro
Lo cuidaba el de la [cueva].
>> La Pincoya: cueva
Te esperaba.
> La Pincoya: niebla
Ahí viene el [Caleuche].
```

A meeting is heard in the first round after its topics are known, or in round 1 if it needs none,
and its character answers from the next. Each hint trail meets the characters that it asks, and one
more section follows those trails:

```text
MEETING TRAILS (2)
  Doña Rosa (round 1)
    1. Watch the opening scene
    2. Meet Doña Rosa
  La Pincoya (round 3)
    1. Watch the opening scene: learn faro (line 1)
    2. Meet Doña Rosa
    3. Ask Doña Rosa about faro: learn cueva (line 5)
    4. Meet La Pincoya, knowing cueva
```

## The order of a trail's steps

A trail starts with the opening scene. After it, the steps that meet or ask the same character come
together, by round and then by line, however the name is spelled. The characters go in the order of
their last steps, again by round and then by line. A step that teaches several topics lists them in
the order that the trail first needs them.

Replies with the same character and topics are heard together, and so are such meetings. They make
one step, which stands where the first of them would and is worded from its heading, as in
`Ask Rosa about faro: learn llave (line 3), remo (line 5)`.

A trail always has to work, though. If someone who comes earlier needs a topic from one of a
character's steps, that step goes ahead of them, and the trail comes back to the character later.
In this script, Lucho needs Rosa's `llave`, and Rosa then needs his `remo`:

```text
Mira el [faro].
>> Rosa
>> Lucho
> Rosa: faro
Toma la [llave].
> Lucho: llave
Toma el [remo].
> Rosa: remo
Abre la [cueva].
```

So its last hint trail visits Rosa twice:

```text
  cueva (round 4)
    1. Watch the opening scene: learn faro (line 1)
    2. Meet Rosa
    3. Ask Rosa about faro: learn llave (line 5)
    4. Meet Lucho
    5. Ask Lucho about llave: learn remo (line 7)
    6. Ask Rosa about remo: learn cueva (line 9)
```

## Limits

These can give a false trail, with no warning:
- A lost heading isn't noticed if no other heading names its character, if one of its topics is
  nowhere else, if it's a meeting with no topics, or if it's malformed, or if it's joined to a
  comment or to another heading.
- A note isn't noticed if its `#` has no whitespace before it or a digit after it, or if it's marked
  another way, such as `//`.
- A commented-out heading's dialogue, or a joined file's opening scene, goes to the heading above
  it.
- `>> Rosa cueva`, with its colon lost, meets someone called `Rosa cueva`.
- Any highlight makes a topic, even a typo, swapped halves or a stage direction such as `[ríe]`.
- A line that starts with `#` is a comment, even `#1 en mi lista`. Write `\#` for dialogue.

And these are smaller:
- Real dialogue is refused if it reads as a lost heading, or has a `[` after a `#` such as the one
  in `sala #B`. The message says how to mend it.
- No other order of the characters is tried, even if one would save coming back to someone.
- Advice misses a plural, a name that's wrapped over two lines, the other apostrophe (`O’Higgins`
  for `O'Higgins`), a Turkish `ı` written as `I`, and a mention that overlaps a highlight, as in
  `[llave] de oro`.
- Advice for a name that ends in a backslash, as in `[a\ ]`, can't be pasted back. It says to write
  `[a\]`, where the backslash escapes the bracket. Put a space between the two.
- The script is replayed for each topic that's mentioned, so time grows with topics times replies.
  2,000 of each took 0.2 s. 20,000 of each took about 30 s, or 100 s with 200 characters to meet.

## What's proved and what's tested

These rules are proved for every run that finishes without a crash. They're about what the program
works out. Printing it is only tested.

### Reading the script
- No line is lost or moved.
- A script is refused just if one of its lines is bad in itself, has a `[` in a note, or reads as a
  heading whose character some real heading names and whose topics are all highlighted or needed.
- Each heading makes one reply or one meeting, with that character and exactly those topics. Every
  reply needs a topic.
- A highlight runs from a `[` to a `]` on one line of dialogue, with no bracket in between. Escaped
  brackets don't count. No highlight is missed or made up. Each has the right wording, topic and
  line, and belongs to the scene, reply or meeting that it's written in.
- An unclosed highlight in dialogue unlocks nothing, and stays ordinary text. It's listed with its
  line and column, as is every other broken highlight. Nothing else is listed as broken.

### Playing it
- Only the opening scene is heard in round 0.
- A topic becomes known only through a highlight in the opening scene, or in a reply or a meeting
  whose own topics were all learned in earlier rounds.
- In a script with meetings, a reply is heard only if its character was met in an earlier round.
- Every reply or meeting is heard in the first round after the player has all that it needs, and all
  its highlights are learned.
- The game is played to the end. No order of play gets to a reply or a meeting that's called
  unreachable.

### Trails
- Every known topic and every character who's met has a trail. It starts at the opening scene, and
  its last step teaches that topic or meets that character.
- A trail works in order, even for a player who learns only the topics that its steps name. In a
  script with meetings, it meets each character before it asks them.
- No trail has the same question or the same meeting twice.
- Each topic that a step names is highlighted in that scene, reply or meeting, or in one that's
  heard with it, with that wording and on that line.
- Grouping a trail by character only reorders its steps. The first and the last stay in place, and
  steps that are already all together by character keep their order. This rule and the next are
  about the steps before those that are heard together become one.
- Grouping gives each character one visit, in the order of their last steps, if the whole trail
  works that way.
- Choosing, grouping and merging a trail's steps can't crash.

### What's only tested
The proofs rely on these small rules, which are only tested:
- Whether a line is a reply's heading, a meeting's heading, a comment, dialogue or bad, and how a
  heading splits into a character and topics (`lines.classify`).
- Which part of a line of dialogue could be a heading, and whether it has a `[` in a note
  (`lines.heading_in` and `lines.has_mark_in_note`).
- How a highlight splits at `|`, and when it counts as blank or as having too many `|`
  (`dialogue.mark_at` and `Mark.fault`).
- Which spellings are the same topic or character, and how spaces are tidied in a name or a wording
  (`names.key_of` and `single_spaced`).
- Which characters are invisible, and so ignored by the rules above (`visible`).

These parts of the program are only tested too:
- The report's text and the exit codes. That includes how names are spelled, that no control code is
  printed, the order of each list, and the reason given for a refusal or for an unreachable reply or
  meeting.
- Which of two equally early replies or meetings a trail takes, and that it names only the topics
  that it uses.
- That the trail that's printed is the grouped one, the order of one character's steps in it, and
  where a step for several replies or meetings stands.
- How a trail is grouped if it has to come back to anyone. It's still proved to work.
- Finding forgotten highlights.
- That the program finishes, and that the rest of it doesn't crash.

The tests draw games with and without meetings, with several spellings of each topic and character,
replies of several lines that need up to five topics, and good and broken marks on the same line.
Each section of their reports is compared with a slow model's, and a simulated player follows each
printed trail to the letter. The trails are also tried on games that cross between four characters.
Jumbles of brackets, bars, backslashes and `#` are compared with slow readers, and the games'
headings are lost in several ways. Every invisible character is tried at a line's ends and inside a
name. Escapes and control codes are put in each kind of name that's printed, and the advice is
pasted back. test/large.sh runs the built program on large scripts.

To check all of this yourself, run `stet prove --thorough` and then
`stet test --thorough --scripts`.
