# Notes

## Rules that must always hold
1. I get the best phrases there are, and none is left out to make room for a worse one. Exact
   matches come first, then those that only need their accents corrected, then those with one
   mistake, and then those with two. Within each of those groups, start comes before inside before
   scattered, and then the most popular comes first. So a phrase that starts with exactly what I
   typed, accents included, is never below a corrected one. With `--any-word`, nor is one that has
   exactly all the words that I typed, in any order.
2. `--any-word` never moves or removes a phrase that starts with exactly what I typed, and no phrase
   is shown twice.
3. Leaving out an accent, or typing a wrong one, never costs me a mistake.
4. Typing a letter as a capital or a small one, with the same marks, never changes what I'm shown.
   "I" is the capital of "i", and the Turkish "ı" is an accented i. So "ı" matches the same phrases
   as "I", with the same mistakes, but puts those that have "ı" first. "İ" and "i" differ likewise.
5. A suggestion is spelled just as on a line of my list, character for character.
6. Only letters that I typed are marked, in the part that matched, and no more often than I typed
   them. A letter whose accent was corrected counts as typed. A character that gives several letters
   is marked if any of them is.
7. What I'm shown, marks included, depends only on what's in my box now, and not on what I typed
   before.
8. My box never gets older suggestions after newer ones, and a request that I've replaced isn't
   searched for any further.
9. Nothing that's typed in another box changes or cancels my suggestions, or takes my turn, though I
   may have to wait for its equal turns. Once the front end has stopped sending, its boxes needn't
   take equal turns.
10. My last keystroke is always answered, if the front end is still listening, even after it has
    stopped sending.

## Other rules
- How many accents were corrected makes no difference to a phrase's place. Once it has a real
  mistake, nor does whether any were.
- Case is ignored before accents are, so "ẛ", which is "ṡ" but for case, counts as an accented s.
- If a letter has two marks and composes with either one, the first in Unicode's order takes it, in
  whichever case. So "Ḣ" with U+0331 is "ẖ" and a loose U+0307.
- A mark can skip a combining mark that's a letter of its own. In a, U+0331, U+0301, "á" marks the
  first and the third.
- The phrases are read once, at the start.
- An empty text gets the most popular phrases.
- With `--any-word`, a phrase's first word is inside it if punctuation comes before, as in
  "'s-Hertogenbosch".
- Both letters of a swapped pair are marked, and the pair can't have another mistake in it.
- Each box may keep 32 KB of work for its next keystroke, and a connection's boxes may borrow 128 MB
  more between them, while the server has used under 45% of its memory. From 55%, a box that has a
  turn keeps nothing. An idle box keeps what it has until it's asked again or closed.
- A box that needs more room than it can get has a longer turn, until it's past the costly letters
  or finished, and may have to repeat that work later. Its suggestions are the same. A newer request
  or a `close` ends that turn. Other connections are served meanwhile, but from 55% of memory such a
  turn may go on for five seconds before anything else is read.
- A long scan for scattered matches never has a longer turn. If its box is short of room, it forgets
  its other work instead.
- A reply that was already sent can still arrive after the front end has sent a newer request or a
  `close`. Its number tells which request it's for.
- A connection may be silent for any time between lines, but only for a minute within one. It's also
  dropped if it leaves replies unread for a minute, once they've filled the network's buffers. Its
  boxes wait while those are full, and other connections don't.
- When the server is full, a connection that has never sent anything may get `error full`, to make
  room for a new one.
- If the front end sends a bad command, the requests before that are still answered, and whatever
  follows it is ignored. Those that were read before a shutdown are answered for about three
  seconds.
