#!/bin/sh
# Runs the built program on large scripts.
set -e

# 1,000 topics in a chain that's written backwards, with 20 replies about each.
awk 'BEGIN {
  print "Mira el [tema 1]."
  for (topic = 999; topic >= 1; topic--)
    for (who = 1; who <= 20; who++)
      printf "> Vecina %d: tema %d\nOlvida el tema %d, y busca [eso|tema %d].\n",
        who, topic, (topic + 1) / 2, topic + 1
}' > chain.txt
"$PROGRAM" chain.txt > out
grep -qxF 'HINT TRAILS (1000)' out
grep -qxF '    1000. Ask Vecina 1 about tema 999: learn tema 1000 ("eso", line 3)' out
grep -qxF 'UNREACHABLE REPLIES (0)' out
grep -qxF 'PROBABLY FORGOTTEN HIGHLIGHTS (0)' out

# One lost bracket cuts off the whole game.
code=0
sed '1s/]//' chain.txt | "$PROGRAM" - > out || code=$?
test "$code" = 1
grep -qxF 'HINT TRAILS (0)' out
grep -qxF 'UNREACHABLE REPLIES (19980)' out
grep -qxF '  line 1, column 9: this [ is never closed' out

# One very long line.
code=0
awk 'BEGIN { for (i = 0; i < 200000; i++) printf "[ñ" }' | "$PROGRAM" - > out || code=$?
test "$code" = 1
grep -qxF '  line 1, column 399999: this [ is never closed' out
