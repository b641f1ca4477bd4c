# Notes

## Rules that must always hold
1. A note never appears at a spot that I marked as an exception.
2. A note never appears in another language's lyrics.
3. A note's description fits all my examples, and no narrower one would. The one exception is a note
   whose marks clash after an update, which keeps its old description until I change them.
4. If no description fits both my examples and my exceptions, I'm told which ones clash.
5. As a student, I see a published note at every matching place in my own pieces, and nowhere else.
6. The passages for my next performance come first.
7. Only my coach and I can see my replies.
8. Where there's a coach code, nobody opens a studio without it.
9. When a song is revised while I'm paging through it, I never skip or repeat a passage without
   being told to start again.
10. A note always has an example, and moving its examples never changes its language or loses a
    reply.
11. A student never sees a draft's text, or where it would appear.
12. If nothing has changed and my note has room for a mark, adding a suggestion as an example is
    accepted, and the note reaches exactly `gains` more places.
13. A place that could be suggested is only left out by `limit`, or because an earlier one gives the
    same description.
14. A listed reply never has another note's text, a wording that the coach has since replaced, or
    another student's name.
15. Equal spellings of a sound have one symbol and the same qualities, and a symbol that I'm shown
    is read back as that same sound. The one exception is the old description that a note keeps
    under rule 3, which can have a symbol or a quality as an earlier release read it.
16. If a note's marks clash after an update, reading or listing it tells me which ones.
17. An update never loses a note, a mark or a reply.

## Other rules

### Studios
- A member can have one studio, and can study in any number of other people's. A coach who closes
  her account deletes her whole studio.
- An empty `COACH_CODE` is too short, but an empty `HOSTS` is unset. `localhost` counts as a
  loopback address. A server that has no code ignores one that's sent. Wrong codes aren't counted or
  slowed, and `not_approved` comes before `has_studio`.
- An invitation works once, for seven days. Deleting invitations withdraws all that are open.

### Lyrics
- Language tags have to be in lower case, and match only if they're equal. So `la`, `la-va` and
  `lat` are three languages.
- A syllable with no stress mark is unstressed, even in a word of one syllable.
- IPA's two ways to write one sound are equal, and are shown as the first of each pair: y̯ and y̑, ŋ̩
  and ŋ̍, ɡ̥ and ɡ̊, ɚ and ə˞, ɝ and ɜ˞, ɫ and l̴, t͡sʲ and tʲ͡sʲ.
- A plosive tied to a fricative is an affricate. A tied vowel is a peak even if it has a glide's
  mark, as a͡ɪ̯ does.
- A mark on either letter of a tied sound applies to the whole sound, even one that's built into ɚ,
  ɝ or ɫ. It's shown built into the last letter that can take it, so ɪ˞͡ə is ɪ͡ɚ, and ə͡ɪ˞ is ɚ͡ɪ. But
  ç is a letter of its own, so c͡ç isn't ç͡c.
- On a tied sound, the second half's tone letters follow the first's. Those that both end the first
  half and start the second count once, so a˧˥͡ɪ˥ and a˧˥͡ɪ˧˥ are a͡ɪ˧˥, but a˧˥͡ɪ˧ is a͡ɪ˧˥˧.
- With the dental mark, a bilabial or labiodental consonant is labiodental, and any other is dental.
  The symbols m̪ and ɱ stay different.
- A line that has both a wrong tie and a forgotten dot is refused for its tie.
- A piece can't be deleted while a note marks it, or revised so that a marked spot's number, word,
  sound, surroundings or language would change.

### Notes
- A note's first example is the spot that it was posted on. A revision unmarks first, and added
  marks go last. Marking a spot again, or unmarking one that isn't marked, does nothing.
- If any mark is refused, so is the whole request, and the note stays as it was. A mark in another
  language gets 422, even if it's an exception. An exception where the note now appears always
  clashes, until an example is unmarked.
- A note whose marks clash shows them as they're now read. A request changes them unless it ends
  with the same examples and exceptions in the same order, so moving one to the end is a change.
- A note that has no room for a mark still gets suggestions. An empty `symbol` is a `bad_symbol`,
  and spaces around one are ignored. A caller who may not see the note is told that first.

### Repertoires and passages
- Deleting a piece takes it out of every repertoire, and dropping one takes it off that student's
  programs. Scheduling a performance adds its pieces to the repertoire.
- A performance is upcoming until it starts. Its pieces go in program order, and of two at the same
  time, the one that was scheduled first goes first. Other pieces follow in the order of adding.
- A cursor for passages points at the next line to be read. It's refused if the pieces up to that
  line's have changed or moved, or if that piece's lines or language have changed. That leaves a
  gap in rule 9. Once the cursor has gone on to the next piece, revising an earlier one leaves it
  good, so a passage that the revision adds is missed until the student starts again.

### Replies
- The coach can write in a student's replies, and either of the two can delete one. They're listed
  newest first, and are deleted with their note or when their student leaves.
- A student can reply to a note that reaches none of their pieces. A reply to a draft is refused for
  that reason, even if its thread is full.

### Limits
- A studio can have 200 students, 200 open invitations, 1,000 pieces and 1,000 notes, counting
  drafts.
- A piece can have 500 lines of 300 characters, and 5,000 sounds. A request can have 128 KiB.
- A note can have 50 marks. A note or a reply can have 2,000 characters, and a title 200.
- In each studio, a student can have 200 pieces, 50 performances of 50 pieces, and 1,000 replies, of
  which 50 can be to one note. Past performances and the coach's answers count until they're
  deleted.
- Whatever its `limit`, a page of passages ends once it has reached 1 MB. A page of replies ends at
  about 1 MB too, not counting their `note_text` and `student_name`.
