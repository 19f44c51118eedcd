# Reviews

## 2027-01-06, at b00adeb (after "Correct accents for free")

### Bugs
One was found, and it's minor.

**1. A phrase with a variant kanji is shown with another character, and takes another phrase's count.**
Japanese names use U+FA10, which is drawn differently from 塚 (U+585A). In a UTF-8 shell:

    printf '5 大\ufa10\n3 大\u585a\n6 大阪\n' > names.txt

Serve that list, and send `ask b 1 "大"`.
- The right answer has three phrases: 大阪, then 大 U+FA10, then 大 U+585A. The ticket says that
  "phrases are still shown as the list spells them". NOTES.md only joins lines that differ in case
  or in how an accent is encoded, and even then it keeps the spelling with the highest count.
- The program gave two: 大 U+585A, and then 大阪. With just the first line, it gave 大 U+585A, which
  isn't in the list at all.

U+FA19 likewise comes back as 神 (U+795E). Other phrases look the same but come back as different
strings, which a front end wouldn't find in its own copy of the list: `Zu\u0308rich` as
`Z\u00fcrich`, and Hindi U+095B as U+091C U+093C.

### For the owner to decide
Each of these was seen. None is counted as a bug, since README.md, NOTES.md or the ticket allows it.
1. **Leaving out an accent can still hide the most popular phrase.** This is NOTES.md's first open
   question. Take "9000 Évora", and Hotel Evora, Cafe Evora, Bar Evora, Rua Evora and Casa Evora with
   a count of 1 each. "evora" gives Évora, but with `--any-word` it gives only the other five. With
   no option, five rare phrases that begin with "Sa" keep São Paulo out of the list for "sa".
2. **Some accents still cost a mistake.** "ek" doesn't find the Yoruba Ẹ̀kọ́, "or" doesn't find Ǿrsted,
   and "ел" doesn't find Ёлка. "ΑΘΗΝΑ" finds Αθήνα with one mistake. So does "İs" for İstanbul, if the
   front end first lowercases it as Python does, to i, U+0307, s.
3. **A list that doesn't fit in memory gives a server that says it's listening, and serves nobody.**
   A million phrases with accents and `--any-word` took about 800 MB. With `STET_MEMORY` at 600M or
   800M, clients connected and got nothing, not even `error full`. At 900M, each connection that
   asked in 2,000 boxes was reset. From 1000M all were answered. The log does warn, and README.md
   asks for three times the list's size, but one new accent can now nearly double that size.
4. **A costly crowd can hold up an easy keystroke for over a minute.** On 500,000 random Chinese
   phrases of two four-letter words, a fresh search for a whole phrase took 12 ms, or 79 ms with
   `--any-word`. With the option, when six connections asked for 300 each, none was answered for
   63 s, and the last took 114 s. An easy keystroke waited up to 90 s on one of those connections,
   and 0.03 s on another.
5. **Idle strangers can fill the server.** With `STET_MEMORY=320M`, ten clients that had each sent
   one request kept every later one out, until one of them left.
6. **A log with an empty search makes a list that's refused.** `sort | uniq -c` prints a count with
   no phrase for it, and the server exits with that line's number.

### What was tried, and held
All of it was on the built server, over TCP.
- 121,000 answers agreed with a separate model, as texts were edited in one box, with `--any-word`
  and without. The lists had ties, repeats, accents, loose combining marks, İ and ı, ß, Greek and
  emoji. The model composes its phrases as the server does, so it couldn't see bug 1. It compared
  marks exactly where there was no mistake, and otherwise checked their letters and number.
- Lists that were empty, cut inside a letter, in UTF-16, reached by a link or replaced while in use,
  and ones with CR LF, a byte order mark, control characters, the highest counts and 257 letters.
- Stale and huge numbers, bad JSON, a 20 MB line, HTTP, 2,001 boxes, reopening a box, and closing
  the sending side.
- A million phrases, a third with accents, with `--any-word`: a typical keystroke took 0.06 ms, and
  99% took under 0.9 ms. On 20,000 of the longest phrases, the slowest search took 0.24 s.
- Six connections of 300 boxes typing at once on those two lists, with their lines split anywhere.
  Numbers only rose, each last keystroke was answered, and a sample equaled fresh searches.
- A shutdown while busy, 70 s of silence between lines, a minute's silence within one, 75 s of
  packets that all end mid-line, and replies left unread for half a minute and for over a minute.

## 2027-01-06, at a9774d8 (a second look at the same code)
This looked where the review above didn't. That one's bug and its six cases still stand.

### Bugs
One more was found, and it's minor.

**1. For a few accented letters, case costs a mistake, or hides the phrase.**
Maps spell Hebrew names with H̱, which is H and U+0331. In a UTF-8 shell:

    printf '5 H\u0331olon\n1 Holland\n' > towns.txt

Serve that list, with `--any-word` or without, and send `ask b 1 "h\u0331ol"`.
- The right answer begins with H̱olon, with 0 mistakes, as it does for `"H\u0331ol"`. The texts differ
  only in h for H. README.md says that "case is ignored, one letter for another", and rule 1 in
  NOTES.md that an exact match is never below a corrected one.
- The program gave Holland, and then H̱olon with 1 mistake. For `"h\u0331o"` it gave only Holland.

Counts are split too. Take `5 H\u0331olon`, `4 h\u0331olon` and `6 Haifa`, and an empty text. NOTES.md
joins lines that differ only in case, so the right answer is H̱olon and then Haifa. The program gave
Haifa, H̱olon and ẖolon.

Case also costs a mistake with ǰ, ẗ, ẘ, ẙ and some Greek letters, such as ΐ, ΰ and ῶ. Μαΐου ("of May")
in capitals, with its accents kept, is `"ΜΑ\u03aa\u0301ΟΥ"`, and that finds it with 2 mistakes.

### For the owner to decide
Each of these was seen. None is counted as a bug, since README.md, NOTES.md or a ticket allows it.
1. **With `--any-word`, one emoji finds another, and hides the word after it.** Many emoji end in the
   invisible U+FE0F, which is a combining mark, and so part of a word. "☀️" finds "I ❤️ NY" with
   0 mistakes, and marks just that invisible character. "lo" finds "🎉lots" but not "❤️love", and
   "love" finds the latter with 1 mistake.
2. **Characters that look alike cost a mistake.** "o’", with the curly apostrophe that phones type,
   doesn't find O'Hare, and "l'" doesn't find L’Aquila. "nhk" doesn't find the full-width ＮＨＫ. Only
   ASCII spaces around a phrase are ignored, so Paris with a no-break space after it is a second
   Paris with its own count, and "東" doesn't find 東京 with an ideographic space before it.
3. **A front end that hangs up keeps its place, and its searches go on.** On 100,000 random Chinese
   phrases with `--any-word`, one that asked in 2,000 boxes and closed its socket cost 14 s more of
   work. With `STET_MEMORY=320M`, after ten did that with 500 boxes each, new clients got
   `error full` for 22 s, though all ten had gone. A front end that times out and retries does this.
4. **A short list whose lines end in CR alone is taken as one phrase, with no warning.**
   `5 Paris\r3 Rome\r9 Oslo\r` gives the phrase `Paris\r3 Rome\r9 Oslo`, and "ro" finds nothing.
5. **A blank line ends the connection for all of its boxes,** with `error bad_command`. So does one
   box whose name isn't ASCII. A last request with no line ending gets no reply and no error.

### What was tried, and held
All of it was on the built server, over TCP.
- 51,490 pairs of a small letter and its capital, alone and with common combining marks. All but 32
  matched with no mistake. Those are bug 1, and the İ of the review above.
- Box names, texts and phrases that look like HTTP or like this protocol. Quotes, NUL, half an emoji
  and deeply nested JSON. Lines of 4,095 to 4,098 bytes, split at each byte near their end.
- A list from a pipe that stalls for 40 s, one of five million repeated lines, and a line with a
  million combining marks, which was refused at once.
- With `--any-word`, a million URLs with the same start, a million serial numbers, and five million
  phrases (34 s and 2.6 GB to load). 99% of keystrokes took under 0.6 ms, and the slowest 0.2 s.
- One box that sent 390,000 keystrokes in a second. The other 100 got the same answers, in 0.8 s
  instead of 0.7 s. 1,200 answers were also the same with `STET_MEMORY` at 80M as with no limit.
- Newcomers to a full server, while a front end was busy, or split its lines for 100 s. Nobody lost
  their place, nor did the first client when file descriptors were the limit.
- 20,000 connections that were reset, and 500,000 boxes opened and closed. Memory didn't grow.
- A bad command with more requests behind it, a shutdown in the middle of a line, the process paused
  for 70 s, a second server on the same port, and a restart there after a kill while busy.
- A front end that read 20 KB a second got all 2,000 boxes' last answers, over 144 s. One that read
  1 KB a second was reset, as the listener's documentation says it will be.
