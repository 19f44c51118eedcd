# Notes

## Open questions about the spec
SPEC.md is a brief, so these are decided here until the owner says otherwise.
- How many is "a few" mistakes? None for a text of one or two letters, one for three to five, and
  two for more. An extra letter is forgiven too, though the brief names only wrong, missing and
  swapped ones.
- How many is "the best few"? Five.
- Is "par" an exact prefix of "Paris"? Yes, since case is ignored. An accent isn't, so "cafe" is one
  mistake away from "café".
- Which of two requests is newer? The one that the front end gave the higher number.
- Who may connect? The brief has no sign-in, so anyone who can reach the port may read the phrases.

## Rules that must always hold
1. A phrase that starts with exactly what I typed is never below a corrected one, or left out to
   make room for one.
2. I get the best phrases there are: fewest mistakes first, and then the most popular.
3. What I'm shown depends only on what's in my box now, and not on what I typed before.
4. My box never gets older suggestions after newer ones, and a request that I've replaced isn't
   searched for any further.
5. Nothing that's typed in another box changes, cancels or holds back my suggestions.
6. My last keystroke is always answered.
7. Only letters that I typed are marked.
