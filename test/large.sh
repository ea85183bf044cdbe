#!/bin/sh
# Runs the built program on large scripts.
set -e

# 1,000 topics in a chain that's written backwards, with 20 replies about each.
awk 'BEGIN {
  print "Mira el [tema 1]."
  for (topic = 999; topic >= 1; topic--)
    for (who = 1; who <= 20; who++)
      printf "> Vecina %d: tema %d\nOlvida el tema %d, y busca [eso|tema %d].\n",
        who, topic, (topic + 1) / 2, topic + 1
}' > chain.txt
"$PROGRAM" chain.txt > out
grep -qxF 'HINT TRAILS (1000)' out
grep -qxF '    1000. Ask Vecina 1 about tema 999: learn tema 1000 ("eso", line 3)' out
grep -qxF 'UNREACHABLE REPLIES (0)' out
grep -qxF 'PROBABLY FORGOTTEN HIGHLIGHTS (0)' out

# One lost bracket cuts off the whole game.
code=0
sed '1s/]//' chain.txt | "$PROGRAM" - > out || code=$?
test "$code" = 1
grep -qxF 'HINT TRAILS (0)' out
grep -qxF 'UNREACHABLE REPLIES (19980)' out
grep -qxF '  line 1, column 9: this [ is never closed' out

# 500 characters, written backwards, who are each met through the last one's 40 replies.
awk 'BEGIN {
  print "Mira el [faro] y el [tema 1]."
  for (who = 500; who >= 1; who--) {
    printf ">> Vecina %d: tema %d\n", who, who
    for (reply = 1; reply <= 40; reply++)
      printf "> VECINA %d: faro\nOlvida el tema %d, y busca el [tema %d].\n",
        who, (who + 1) / 2, who + 1
  }
}' > cast.txt
"$PROGRAM" cast.txt > out
grep -qxF 'MEETING TRAILS (500)' out
grep -qxF '  Vecina 500 (round 999)' out
grep -qxF '    1001. Ask VECINA 500 about faro: learn tema 501 (line 4)' out
grep -qxF 'PROBABLY FORGOTTEN HIGHLIGHTS (0)' out

# One misspelled meeting cuts off everyone after it.
code=0
sed 's/^>> Vecina 2:/>> Besina 2:/' cast.txt | "$PROGRAM" - > out || code=$?
test "$code" = 1
grep -qxF 'UNREACHABLE REPLIES (20458)' out
grep -qxF '    VECINA 2 has no meeting' out
grep -qxF '    VECINA 500 has only unreachable meetings, first on line 2' out

# 500 characters who can all be met at once, and a trail that has to come back to the first.
awk 'BEGIN {
  print "Mira el [tema 1]."
  for (who = 1; who <= 500; who++)
    printf ">> Vecina %d\n> Vecina %d: tema %d\nBusca el [tema %d].\n", who, who, who, who + 1
  print "> Vecina 1: tema 501\nAbre la [cueva]."
}' > village.txt
"$PROGRAM" village.txt > out
awk 'BEGIN {
  print "  cueva (round 502)\n    1. Watch the opening scene: learn tema 1 (line 1)"
  for (who = 1; who <= 500; who++)
    printf "    %d. Meet Vecina %d\n    %d. Ask Vecina %d about tema %d: learn tema %d (line %d)\n",
      2 * who, who, 2 * who + 1, who, who, who + 1, 3 * who + 1
  print "    1002. Ask Vecina 1 about tema 501: learn cueva (line 1503)\n"
}' > expected
sed -n '/^  cueva /,/^$/p' out | cmp - expected

# 20,000 replies that are heard together, and dialogue that only resembles headings and notes.
awk 'BEGIN {
  print "Mira el [faro]."
  for (room = 1; room <= 20000; room++)
    printf "> Guardia \\#2: faro\nGuardia #2: faro.\nVe a la #%d, la [sala \\#%d].\n", room, room
  printf "> Lucho: faro"
  for (room = 1; room <= 20000; room++) printf " + sala #%d", room
  print "\nAbre la [cueva]."
}' > rooms.txt
"$PROGRAM" rooms.txt > out
awk 'BEGIN {
  printf "    2. Ask Guardia #2 about faro: learn sala #1 (line 4)"
  for (room = 2; room <= 20000; room++) printf ", sala #%d (line %d)", room, 3 * room + 1
  print ""
}' > expected
sed -n '/^  cueva /,/^$/p' out | grep -F 'Ask Guardia' | cmp - expected

# Without the full stops and the numbers, each of those lines is refused.
code=0
sed 's/: faro\.$/: faro/; s/la #[0-9]*,/la # TODO/' rooms.txt | "$PROGRAM" - > out 2> errors || code=$?
test "$code" = 2
test ! -s out
test "$(grep -c 'reads like a heading' errors)" = 20000
test "$(grep -c 'in a note' errors)" = 20000

# One very long line.
code=0
awk 'BEGIN { for (i = 0; i < 200000; i++) printf "[ñ" }' | "$PROGRAM" - > out || code=$?
test "$code" = 1
grep -qxF '  line 1, column 399999: this [ is never closed' out
