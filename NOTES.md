# Notes

## Open questions
- SPEC.md gives no script format. Do the writers already have one? This program's uses only
  punctuation, so that it suits a script in any language.
- Can one reply replace another in the game? Here none does: `Rosa: faro` and `Rosa: faro + llave`
  are separate questions, every character can always be asked, and no topic is ever forgotten.

## Rules that must always hold
1. A topic becomes known only through the opening scene or a reply that the player can already reach.
2. A reply is called unreachable only if no way of playing reaches it.
3. Every topic that can be learned has a hint trail, and the trail works when followed in order.
4. An unclosed highlight stays ordinary text, unlocks nothing and is reported with its line.
5. A mention without a highlight unlocks nothing, and is pointed out if the player may not know its
   topic yet.
