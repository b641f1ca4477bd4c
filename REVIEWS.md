# Reviews

## 2027-01-08, at 89f7545

One bug was found. All of this was tried on the built server:
- README.md's examples, about 50 odd lines of lyrics, 3,000 random strings of IPA, and odd dates,
  ids, fields and cursors.
- 60 random libraries, taking 270 suggestions. `reached`, `gains` and the paged passages agreed.
- Strangers, other students, drafts, repeated posts, 300 rounds of racing requests, a kill during
  writes, data that's cut short or linked, and an update from the first release (e3addff).
- 200 students with full programs, 1,000 pieces, 1,000 notes and 20,000 replies. Deleting a piece, a
  note, a student or the coach's account took under a second. Eight of the largest requests for
  suggestions at once took 15 s and 470 MB, and didn't hold up a student.

### Bug: a diphthong that ends in ə˞ loses its r-coloring, so notes go astray and falsely clash

**Input.** A piece in `en` has the line "beer bore boy" (`bɪ͡ə˞ bɔ͡ə˞ bɔ͡ɪ`), and a student has that
piece. Post a note on line 1, word 1, sound 2, with 1, 2, 2 as another example. Read the student's
passages, and then add 1, 3, 2 as an exception.

**Right answer.** NOTES.md says of a tied sound that "a mark on either letter applies to the whole
sound". So both examples are rhotic and "boy" isn't. The note reaches only "beer" and "bore" (rules
3 and 5), and the exception is accepted. That's what happens with the mark on the first letter
(`bɪ˞͡ə bɔ˞͡ə bɔ͡ɪ`) or on another vowel (`bɪ͡ɐ˞ bɔ͡ɐ˞ bɔ͡ɪ`), and it's what the first release does.

**What it did.** The description has `is_rhotic` false, the student gets the note at "boy" too, and
the exception is refused with 409 `clash`. These were seen as well:
- In the line `bɪ͡ə˞ bɪ˞͡ə`, a note on the first word's vowel misses the second's.
- The service shows `ɪ˞͡ə` as `ɪ͡ə˞`, but sending that back as `?symbol=` doesn't find the place.
- If the first release stored the note above, then after the update it spreads to "boy". If it had
  the exception too, it appears nowhere, not even at its own examples.

### Known gaps, for the owner to decide

README.md or NOTES.md names each of these. Each was tried, and could hurt a user.
1. **An update can silence a note, and nobody is told.** A note whose marks now clash reached no
   place, and reading it gave no sign of that. Rewording it or making it a draft got 409 `clash`,
   and changing its piece's title got 409 too. Should the list of notes flag it?
2. **A small difference in transcription hides a note, with no warning.** One on the ç of `nɪçt`
   missed `ˈnɪçt`, and one on the ə of `ˈɡeː.ən` missed `ˈɡeːən`.
3. **A passage can be missed if a song is revised just after a page.** A student had read a song's
   only passage, with `limit=1`. The coach corrected its last line so that the note matched there.
   The next page went on to the next song without `bad_cursor`. Should rule 9 cover that?
4. **Behind a proxy with neither `COACH_CODE` nor `HOSTS`, anyone can open a studio.** A request
   with an outside address in `X-Forwarded-For` got 201.
5. **A repeated post outlives what it shows.** With its `idempotency-key`, a student got their reply
   and the note's earlier wording after the note became a draft, and again after they had left and
   the reply was deleted. They had seen both before.

## 2027-01-08, a second review, at 2bc1c01

Two more bugs were found, both in how IPA is read. The code hasn't changed, so the bug and the gaps
above still stand. This review looked where that one didn't, on the built server:
- About 35 lines in other languages and styles, with tones, ties, links and rarer marks.
- An update from each of the five earlier releases, directly and through all those in between. An
  update of 1,000 notes of 50 marks that was killed three times, going back to a release that has no
  drafts, and two servers on one folder.
- A store that's out of memory (507). Reading, logging in, making a draft and the removals worked.
- The longest titles, words, notes and replies at the largest counts, in clashes, revisions and
  deletions, and a kill while a closed studio was being deleted.
- 40 performances at one time in three time zones, one that starts between two pages, a reply
  deleted between two pages, and another person's cursor.
- A closed account's name taken by someone else, two coaches who study with each other, odd values
  of `COACH_CODE` and `HOSTS`, and whether replies, codes or tokens get into the log.

### Bug: a rising tone is read as a falling one, so notes go astray and falsely clash

**Input.** A piece in `yue` has the line "史 詩" (`siː˧˥ siː˥˧`), and a student has that piece. The
first word has a rising tone, and the second a falling one. Post a note on line 1, word 1, sound 2.
Read the student's passages, and then add 1, 2, 2 as an exception.

**Right answer.** The order of IPA's tone letters is the tone's shape, so these are two sounds. The
service accepts tone letters and counts them as part of a symbol, and this pair isn't among the
equal spellings in NOTES.md. So the symbol is `iː˧˥`, the note reaches only 史 (rules 3 and 5), and
the exception is accepted. With a level tone on the second word (`siː˥`), the note does reach only
史, and the exception is accepted.

**What it did.** The student gets the note at both words, and the exception is refused with 409
`clash`. The piece, the note and the passage all give the symbol of 史 as `iː˥˧`, which is the
opposite tone. These were seen as well:
- Mandarin's rising `ma˧˥` and dipping `ma˨˩˦` are both shown as falling, `a˥˧` and `a˦˨˩`.
- Changing the marked word to `siː˥˧` got 200, though lyrics mustn't change under a mark.

### Bug: p̪ and m̪ are taken for dental sounds

**Input.** A piece in `de` has the line "Pfad Fahrt Saat" (`p̪͡faːt faːt saːt`), and a student has
that piece. Post a note on 1, 1, 1, with 1, 2, 1 as another example. Read the student's passages,
and then add 1, 3, 1 as an exception.

**Right answer.** Under p, b or m, that mark means lip against teeth, and p̪͡f is how IPA writes a
labiodental pf. So both examples are labiodental and the s isn't. The note reaches only "Pfad" and
"Fahrt" (rules 3 and 5), and the exception is accepted. That's what happens with `vaːt` as the first
word.

**What it did.** The description has no `articulation`, the student gets the note at "Saat" too, and
the exception is refused with 409 `clash`. A note on `p̪͡f` alone says `dental`, and so does one on
the m̪ of `ˈnim̪.fa`.

### Another known gap, for the owner to decide

6. **A tied diphthong that starts with a consonant's letter isn't a vowel, and nobody is told.**
   NOTES.md says that a tied sound takes its qualities from its first letter. So "soir" as `sw͡aʁ`
   is accepted with no vowel, and its last sound is an `onset`. A note on the final ʁ of `mɛʁ`,
   `bɔʁ` and `taʁ` missed it. Should such a line be refused, or the sound be taken as a vowel?
