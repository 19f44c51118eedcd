# Notes

## Open questions about the spec
- Does rule 13 cover the Turkish "ı"? Its capital is "I", but that's also the capital of "i", and "ı"
  is an accented i. So it's taken not to: "I" is "i", and "ı" matches the same phrases with the same
  mistakes, but puts those that have "ı" first. "İ" and "i" differ likewise.

## Rules that must always hold
1. A phrase that starts with exactly what I typed is never below a corrected one, or left out to
   make room for one. Here and in rules 8 and 9, exactly includes my accents, and a phrase is
   corrected even if only its accents were.
2. I get the best phrases there are: exact ones first, then fewest mistakes, and then the most
   popular. With `--any-word`, start comes before inside before scattered, ahead of popularity.
3. What I'm shown, marks included, depends only on what's in my box now, and not on what I typed
   before.
4. My box never gets older suggestions after newer ones, and a request that I've replaced isn't
   searched for any further.
5. Nothing that's typed in another box changes or cancels my suggestions, or takes my turn. Once
   the front end has stopped sending, its boxes needn't take equal turns.
6. My last keystroke is always answered, if the front end is still listening, even after it has
   stopped sending.
7. Only letters that I typed are marked, in the part that matched, and no more often than I typed
   them. A letter whose accent was corrected counts as typed. A character that gives several letters
   is marked if any of them is.
8. With `--any-word`, a phrase that has all the words that I typed, in any order, is never below a
   corrected one, or left out to make room for one.
9. `--any-word` never moves or removes a phrase that starts with exactly what I typed, and no phrase
   is shown twice.
10. Leaving out an accent, or typing a wrong one, never costs me a mistake.
11. A phrase that only needs its accents corrected is never below one that has a real mistake, or
    left out to make room for one.
12. A suggestion is spelled just as on a line of my list, character for character.
13. Typing a letter as a capital or a small one, with the same marks, never changes what I'm shown.

## Other rules
- With `--any-word`, an exact inside or scattered match is above a start match whose accents were
  corrected.
- How many accents were corrected makes no difference to a phrase's place. Once it has a real
  mistake, nor does whether any were.
- Case is ignored before accents are, so "ẛ", which is "ṡ" but for case, counts as an accented s.
- If a letter has two marks and composes with either one, the first in Unicode's order takes it, in
  whichever case. So "Ḣ" with U+0331 is "ẖ" and a loose U+0307.
- Each composed character is compared with one other, so the half-typed Korean "하" doesn't find
  "한국".
- Lines whose phrases differ only in case, or in how an accent is encoded, are one phrase. Their
  counts are added, and it's spelled as on the line with the highest count.
- A mark can skip a combining mark that's a letter of its own. In a, U+0331, U+0301, "á" marks the
  first and the third.
- Phrases that are equally popular keep the order of the file.
- A phrase has at most 256 letters. A bad line stops the server from starting, with exit code 1 and
  the line's number. Blank lines, and spaces around a phrase, are ignored.
- The phrases are read once, at the start.
- In a start or an inside match, the text's spaces count as letters. An empty text gets the most
  popular phrases.
- With `--any-word`, a phrase's first word is inside it if punctuation comes before, as in
  "'s-Hertogenbosch".
- Both letters of a swapped pair are marked, and the pair can't have another mistake in it.
- Waiting for an equal turn doesn't count as being disturbed.
- Each box may keep 32 KB of work for its next keystroke, and a connection's boxes may borrow 128 MB
  more between them, while the server has used under 45% of its memory. From 55%, a box that has a
  turn keeps nothing. An idle box keeps what it has until it's asked again or closed.
- A box that needs more room than it can get has a longer turn, until it's past the costly letters
  or finished, and may have to repeat that work later. Its suggestions are the same. A newer request
  or a `close` ends that turn. Other connections are served meanwhile, but from 55% of memory such a
  turn may go on for five seconds before anything else is read.
- A long scan for scattered matches never has a longer turn. If its box is short of room, it forgets
  its other work instead.
- A reply that was already sent can still arrive after the front end has sent a newer request or a
  `close`. Its number tells which request it's for.
- A connection may be silent for any time between lines, but only for a minute within one. It's also
  dropped if it leaves replies unread for a minute, once they've filled the network's buffers. Its
  boxes wait while those are full, and other connections don't.
- The server admits a connection for each 32 MB of its memory limit. When it's full, one that has
  never sent anything may get `error full`, to make room for a new one. One that has sent a line
  keeps its place while it's idle.
- If the front end sends a bad command, the requests before that are still answered, and whatever
  follows it is ignored. Those that were read before a shutdown are answered for about three
  seconds.
