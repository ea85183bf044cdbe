# Reviews

## 2027-01-08, after trails were grouped by character
**No bug found.** What I tried, all on the built program:
- 30,000 random scripts, with and without meetings, against a separate model. Their 199,069 trails
  (4,415 of which come back to a character), unreachable replies, exit codes and 249,127 mentions
  all matched. The 14 given cases pass too.
- 60,000 jumbles of brackets, escapes, accents and invisible characters. None crashed it, and every
  broken highlight's line and column pointed at its bracket.
- Dialogue that looks like a heading or a comment, mistyped headings, Latin-1 and UTF-16, a file cut
  short, a link, a script joined to itself, the report as input, and a full disk.
- A line of 18 MB, 100,000 topics in one scene, 20,000 replies with one heading, and a reply that
  needs 2,000 topics. None took over 2 s.

### For the owner to decide
Each of these follows README.md or NOTES.md, but could hurt a writer. The worst is first. In the
scripts, ` / ` stands for a line break.

1. **A slip can give a trail that's false in the game, with no warning and exit code 0.** Text goes
   to the heading above it, whatever was meant. Should any of these get a warning?
   - A lost `>`. `[faro] / > Rosa: faro / Hola. / Lucho: tesoro / Toma la [llave].` prints
     `Ask Rosa about faro: learn llave`, though Lucho gives it, and nothing teaches `tesoro`.
   - Joined files. If the first has no last line break, `Hola.> Lucho: tesoro` is dialogue, with the
     same result. If the second starts with a scene, the first's last reply teaches its topics.
   - A meeting's lost colon. `[faro] / >> Rosa cueva / [llave]` teaches `llave` in round 1, from
     someone called `Rosa cueva`. It shows as an error only if Rosa has a reply and no other meeting.
2. **Dialogue that starts with `#` is dropped without a word**, unless it's written `\#`. The line
   `#1 en mi lista: la [llave] y el [remo` teaches nothing, and its unclosed highlight isn't
   reported. Should a comment need a space after its `#`?
3. **A trail can go back to a character when there's no need** (the open question in NOTES.md).
   `[faro] / > Rosa: faro / [llave] / > Lucho: llave / [remo] / > Rosa: llave / [mapa] /
   > Pincoya: remo + mapa / [cueva]` gives Rosa, Lucho, Rosa, Pincoya. Rosa, Rosa, Lucho, Pincoya
   works too, and is what the ticket was after, though it isn't the ticket's order of characters.
   77 of the 4,415 random trails that came back could have had one visit each.
4. **A trail can tell the player to do the same thing twice**, though NOTES.md says that two replies
   with one heading are heard together. `[faro] / > Rosa: faro / [llave] / > Rosa: faro / [remo] /
   > Lucho: llave + remo / [cueva]` has `Ask Rosa about faro` as steps 2 and 3. Two `>> Rosa` can
   likewise give `Meet Rosa` twice. Should the hint book make them one step?
5. **Some forgotten highlights aren't pointed out:** a plural (`llaves` for `llave`), a name that's
   wrapped over two lines (`barco / fantasma`), and the other apostrophe (`O’Higgins` for
   `O'Higgins`). If the topic is highlighted somewhere else, the report shows no sign of them.
6. **A huge script can take longer than README.md's 30 s.** One with 20,000 topics and replies and
   200 characters to meet, where each reply mentions a random topic, took about 100 s, against 1 s
   without the mentions. With 5,000 of each it took 3 s, so a real game is unlikely to notice.

## 2027-01-08, a second look, mostly at forgotten highlights
**One small bug found.** It's in the advice, and leaves the trails and the exit code right. What I
tried, all on the built program:
- 20,000 random scripts whose names and wordings have several words, overlap and hold punctuation,
  against a model that plays every order. All 104,762 mentions matched. I added 35,666 of the
  advised highlights, one at a time, and each cleared its advice.
- The same scripts on the program from before trails were grouped (3bdafe3). Every trail has the
  same steps and the same last one, and the other sections and the exit code are the same. Ten large
  scripts, with up to 100,000 replies or a report of 230 MB, took at most a third longer.
- 139,414 Unicode characters inside a name, mentioned as written, in each case, and composed and
  decomposed. Every mention was found, but for the Turkish `ı` written as `I`.
- Markup, stage directions and notes in dialogue, and names that differ only in punctuation.
- Bad arguments, odd file names, an empty file, a folder, slow pipes, and closed input and output.

In the scripts below, ` / ` stands for a line break.

### Bug: a mention goes to the wrong topic if two names differ only in a space beside punctuation
```text
[faro] y el [Sr.Pérez]
> Rosa: faro
Habla con el Sr. Pérez.
> Lucho: Sr. Pérez
Hola.
```
- **Right answer:** `line 3: write [Sr. Pérez]? The player never learns it`. The program takes these
  as two topics, and says `Sr. Pérez is never highlighted`. Line 3 has exactly that name, which is
  neither the other topic's name nor a wording of it, so rule 5 in NOTES.md applies.
- **What it did:** `PROBABLY FORGOTTEN HIGHLIGHTS (0)`. With `[Sr Pérez]` on line 1, it gives the
  right advice. It also misses the mention where `[Sr. Pérez]` is highlighted in someone else's
  reply, and then exits with 0.
- **It can give wrong advice too.** `[faro] / > Rosa: faro / Es del [Sr.Pérez]. / > Lucho: faro /
  Busca al Sr. Pérez. / > Pincoya: Sr. Pérez / Hola.` gets
  `line 5: write [Sr. Pérez|Sr.Pérez]? The player may not know it yet`. Following that leaves
  Pincoya's reply unreachable, while `[Sr. Pérez]` mends it. With her reply moved to the top, the
  advice is right.

### For the owner to decide
The six gaps above still stand. These are new, and the worst is first.

1. **A mistaken highlight becomes a topic, with a trail in the hint book, no warning and exit code
   0.** That goes for a typo (`[yave]`) or swapped halves (`[farero|mi compadre]`), if the right
   topic is highlighted somewhere else. It also goes for `[ríe]`, `[...]` and `[b]Hola[/b]`. Should
   the report list the topics that no heading needs?
2. **A note at the end of a line is dialogue.** `[faro] / > Rosa: faro / Hola. # TODO dar la [llave]
   / > Lucho: llave` prints `Ask Rosa about faro: learn llave` and exits with 0. Commenting out a
   heading alone likewise gives its highlights to the reply above. Should ` #` get a warning?
3. **A mention that overlaps a highlight isn't pointed out.** `Toma la [llave] de oro. /
   > Rosa: llave de oro` gets no advice, though the bracket closed too soon. If `oro` is a topic
   too, the advice is `[oro]`. Nor is `bote` a mention in `[el dueño del bote|Lucho]`.
4. **Trails print what the player shouldn't see.** `[sala \#1]` keeps its backslash. A pasted
   direction mark (U+200E) is ignored when names are compared, but is printed as U+FFFD wherever the
   topic is named. Advice that shows one, if copied into the script, makes a different topic.
