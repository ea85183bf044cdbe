# Reviews

## 2027-01-08, after trails were grouped by character
**No bug found.** What I tried, all on the built program:
- 30,000 random scripts, with and without meetings, against a separate model. Their 199,069 trails
  (4,415 of which come back to a character), unreachable replies, exit codes and 249,127 mentions
  all matched. The 14 given cases pass too.
- 60,000 jumbles of brackets, escapes, accents and invisible characters. None crashed it, and every
  broken highlight's line and column pointed at its bracket.
- Dialogue that looks like a heading or a comment, mistyped headings, Latin-1 and UTF-16, a file cut
  short, a link, a script joined to itself, the report as input, and a full disk.
- A line of 18 MB, 100,000 topics in one scene, 20,000 replies with one heading, and a reply that
  needs 2,000 topics. None took over 2 s.

### For the owner to decide
Each of these follows README.md or NOTES.md, but could hurt a writer. The worst is first. In the
scripts, ` / ` stands for a line break.

1. **A slip can give a trail that's false in the game, with no warning and exit code 0.** Text goes
   to the heading above it, whatever was meant. Should any of these get a warning?
   - A lost `>`. `[faro] / > Rosa: faro / Hola. / Lucho: tesoro / Toma la [llave].` prints
     `Ask Rosa about faro: learn llave`, though Lucho gives it, and nothing teaches `tesoro`.
   - Joined files. If the first has no last line break, `Hola.> Lucho: tesoro` is dialogue, with the
     same result. If the second starts with a scene, the first's last reply teaches its topics.
   - A meeting's lost colon. `[faro] / >> Rosa cueva / [llave]` teaches `llave` in round 1, from
     someone called `Rosa cueva`. It shows as an error only if Rosa has a reply and no other meeting.
2. **Dialogue that starts with `#` is dropped without a word**, unless it's written `\#`. The line
   `#1 en mi lista: la [llave] y el [remo` teaches nothing, and its unclosed highlight isn't
   reported. Should a comment need a space after its `#`?
3. **A trail can go back to a character when there's no need** (the open question in NOTES.md).
   `[faro] / > Rosa: faro / [llave] / > Lucho: llave / [remo] / > Rosa: llave / [mapa] /
   > Pincoya: remo + mapa / [cueva]` gives Rosa, Lucho, Rosa, Pincoya. Rosa, Rosa, Lucho, Pincoya
   works too, and is what the ticket was after, though it isn't the ticket's order of characters.
   77 of the 4,415 random trails that came back could have had one visit each.
4. **A trail can tell the player to do the same thing twice**, though NOTES.md says that two replies
   with one heading are heard together. `[faro] / > Rosa: faro / [llave] / > Rosa: faro / [remo] /
   > Lucho: llave + remo / [cueva]` has `Ask Rosa about faro` as steps 2 and 3. Two `>> Rosa` can
   likewise give `Meet Rosa` twice. Should the hint book make them one step?
5. **Some forgotten highlights aren't pointed out:** a plural (`llaves` for `llave`), a name that's
   wrapped over two lines (`barco / fantasma`), and the other apostrophe (`O’Higgins` for
   `O'Higgins`). If the topic is highlighted somewhere else, the report shows no sign of them.
6. **A huge script can take longer than README.md's 30 s.** One with 20,000 topics and replies and
   200 characters to meet, where each reply mentions a random topic, took about 100 s, against 1 s
   without the mentions. With 5,000 of each it took 3 s, so a real game is unlikely to notice.
