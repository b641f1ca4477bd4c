# Diction Notes That Travel

A diction coach teaches singers pronunciation, and keeps making the same correction in different
songs. This HTTP service lets her write it once. She stores lyrics with their sounds in the
International Phonetic Alphabet (IPA), and posts a note on one sound. Each student then sees that
note wherever the same sounds occur in their own pieces.

## How a note travels

A coach has a *studio*, which holds her pieces, her notes and her students.

A *spot* is one sound in a piece. It's written `{piece, line, word, sound}`, counting from 1, and
reading a piece shows every sound's numbers. A note's *marks* are its *examples*, which are spots
where it belongs, and its *exceptions*, which are spots where it doesn't.

A note's *description* is all that its examples share, out of these:
- For the sound and each of its two neighbors, it can have the symbol, the letter, whether it's a
  vowel, its articulation and manner or its height and backness, and qualities such as voicing and
  length. Neighbors stop at a word's edge, unless the words are linked.
- It can have the syllable's stress, and the sound's position in its syllable and its word.

The note appears wherever its description fits, in lyrics of its own language. So one example
reaches only the same three sounds in the same position, and more examples widen that. The ends of
"Tod" and "Lob" give "a voiceless plosive that ends a word after oː". If the description would also
fit an exception, the marks *clash*, and the coach is told which ones.

A *passage* is a line that has notes in it, with the id and text of each. A student gets the
passages for their next performance first, and can reply to a note in private.

## Running it

    stet build
    tmp/main

It listens on `HOST` (127.0.0.1) and `PORT` (8080), and keeps its data in `DATA` (data/). If it's
reached by a domain name, list that in `HOSTS`.

To decide who coaches, set `COACH_CODE` to a random secret of at least 16 characters, and give it to
each coach. The server won't start with a shorter one. Without it, anyone may open a studio if
`HOST` is a loopback address and `HOSTS` is unset, and otherwise nobody may. So behind a proxy, set
the code or `HOSTS`, or else any visitor can open one. Existing studios carry on either way, and
students never need the code.

## A first note

With the server running, paste this into another shell.

```sh
api=http://127.0.0.1:8080
get() { curl -s "$api$2" -H "Authorization: Bearer $1"; echo; }
post() { curl -s "$api$2" -H "Authorization: Bearer $1" --json "$3"; echo; }
field() { sed -E "s/.*\"$1\":\"([^\"]*)\".*/\1/"; }

# Cora opens a studio, and Sam enrolls with a code that she gives him.
cora=$(curl -s $api/join --json '{"name":"cora","password":"a long password"}' | field token)
sam=$(curl -s $api/join --json '{"name":"sam","password":"another long one"}' | field token)
studio=/studios/$(post $cora /studios '{"name":"Lieder"}' | field id)
code=$(post $cora $studio/invitations '{}' | field code)
student=$studio/students/$(post $sam $studio/students '{"code":"'$code'"}' | field id)

# She stores two songs, and he will perform the second.
first=$(post $cora $studio/pieces '{"title":"Ich grolle nicht","language":"de",
  "lines":[{"text":"Ich grolle nicht","ipa":"ʔɪç ˈɡrɔ.lə nɪçt"}]}' | field id)
second=$(post $cora $studio/pieces '{"title":"Zärtliche Liebe","language":"de",
  "lines":[{"text":"so wie du mich","ipa":"zoː viː duː mɪç"}]}' | field id)
post $sam $student/performances \
  '{"title":"Recital","starts_at":"2030-05-01T19:30:00+02:00","program":["'$second'"]}'

# Her note on the ç of "Ich" reaches him at "mich", and he replies.
note=$(post $cora $studio/notes '{"text":"Keep it forward, not sh.",
  "spot":{"piece":"'$first'","line":1,"word":1,"sound":3}}' | field id)
get $sam $student/passages
post $sam $student/replies '{"note":"'$note'","text":"I lose it when I sing softly."}'

# Nothing tells the two spots apart, so making "mich" an exception is a clash with "Ich".
curl -s -X PATCH $api$studio/notes/$note -H "Authorization: Bearer $cora" \
  --json '{"add_exceptions":[{"piece":"'$second'","line":1,"word":4,"sound":3}]}'
```

## Shaping a note in private

The coach can post a note as a draft, mark what the service suggests, and publish it when it reaches
the right places. This goes on from the commands above.

```sh
patch() { curl -s -X PATCH "$api$2" -H "Authorization: Bearer $1" --json "$3"; echo; }
song=$(post $cora $studio/pieces '{"title":"Endings","language":"de",
  "lines":[{"text":"Tod Lob zog Lied","ipa":"toːt loːp t͡soːk liːt"}]}' | field id)
ending() { echo '{"piece":"'$song'","line":1,"word":'$1',"sound":3}'; }
curl -s -X PUT $api$student/pieces/$song -H "Authorization: Bearer $sam"

# 1. She posts a draft on the t that ends "Tod". Sam doesn't see it.
draft=$studio/notes/$(post $cora $studio/notes \
  '{"text":"No voice here.","draft":true,"spot":'$(ending 1)'}' | field id)

# 2. It reaches 1 place. The t that starts "Tod" would gain 3, "nicht" 2 and "Lied" 1. To take the
#    note to another sound, she names it: the p of "Lob" would gain 2, since it brings in "zog".
get $cora $draft/suggestions
get $cora "$draft/suggestions?symbol=p"

# 3. She marks "Lob" as an example and "Lied" as an exception, and asks again. It reaches 3 places.
patch $cora $draft '{"add_examples":['$(ending 2)'],"add_exceptions":['$(ending 4)']}'
get $cora $draft/suggestions
get $cora $draft/passages

# 4. She publishes it, and Sam sees it.
patch $cora $draft '{"draft":false}'
get $sam $student/passages
```

## Writing lyrics

A line has its `text` and its `ipa`, with the same number of words, separated by spaces.

| Write | For |
|-|-|
| `.` | A break between syllables |
| `ˈ` (or `'`) and `ˌ` | The start of a syllable with primary or secondary stress |
| `t͡s`, `a͡ɪ` | Two letters that are one sound |
| `aː` (or `a:`), `ɔ̃`, `tʲ`, `ɪ̯`, `n̩` | Marks, which belong to the sound before them |
| `a˧˥`, `a˥˧` | Tones. The order of `˥ ˦ ˧ ˨ ˩` is a tone's shape, so these two differ. The order of other marks doesn't matter |
| `lez‿a.mi` | Two words that are linked, so that their sounds are neighbors |

Keep to one style of transcription, since nothing warns you if you don't. To the service, nɪçt and
ˈnɪçt are different, and so are aɪ, aɪ̯, a͡ɪ and a͡ɪ̯, so a note on one misses the others.

Two mistakes get 400 `bad_lyrics` because they would misplace notes:
- **A dot is forgotten,** as in ˈfraʊ̯ən or ˈzeːn̩. A syllable's *peaks* are its syllabic consonants
  and its vowels that aren't glides. If it has several, they must be untied vowels side by side, as
  in a one-syllable faɪə. So ˈɡeːən is taken as one syllable too. Write ˈɡeː.ən if you mean two.
- **A consonant is tied to a vowel after it,** as in sw͡aʁ. A tied sound has its first letter's
  qualities, so write swaʁ or su̯͡aʁ.

A line that an earlier release stored with either mistake stays readable and keeps its notes. But
it's still read as it's written, so a note on final ʁ can miss sw͡aʁ. Its piece can't be revised,
even in its title, until that line is corrected.

Lyrics can't change under a mark, so to correct them there, first move the mark to another spot.

## Routes

`POST /join` and `POST /login` take `{name, password}`, and return the bearer token that the routes
below need. `POST /logout` ends a session, and `DELETE /me` closes the account. `POST /studios`
opens your studio with `{name, code?}`, or answers 403 `not_approved` if the operator doesn't allow
it. `GET /studios` lists those that you coach or study in.

These are under `/studios/:studio`:

| Route | Who | Body |
|-|-|-|
| `POST`, `DELETE /invitations` | coach | |
| `POST /students` | anyone with a code | `{code}` |
| `GET /students` | coach | |
| `GET /pieces`, `GET /pieces/:piece` | coach, students | |
| `POST /pieces`, `PUT /pieces/:piece` | coach | `{title, language, lines}` |
| `DELETE /pieces/:piece` | coach | |
| `POST /notes` | coach | `{text, spot, examples?, exceptions?, draft?}` |
| `PATCH /notes/:note` | coach | `{text?, unmark?, add_examples?, add_exceptions?, draft?}` |
| `GET /notes`, and `GET`, `DELETE /notes/:note` | coach | |
| `GET /notes/:note/passages` | coach | |
| `GET /notes/:note/suggestions` | coach | |
| `GET /replies` | coach | |
| `DELETE /replies/:reply` | coach, that student | |

These are under `/studios/:studio/students/:student`, for that student and the coach. `GET` on that
path shows the repertoire, and `DELETE` ends the enrollment.

| Route | Body |
|-|-|
| `GET /passages` | |
| `PUT`, `DELETE /pieces/:piece` | |
| `POST /performances` | `{title, starts_at, program}` |
| `DELETE /performances/:performance` | |
| `GET`, `POST /replies` | `{note, text}` |

A list takes `?limit=` and `?from=`, and returns `{items, next}`. Pass `next` as `from` until it's
null, since a page of passages can be short or even empty in a very large studio. If such a page
gets `bad_cursor`, the order of the pieces or the lyrics of the one that you're in have changed, so
start again.

An error is `{error, message}`. A clash is a 409 whose `error` is `clash`, and whose `detail` lists
each `exception` that can't be kept out, with the `examples` that bring it in.

A write that's repeated with its `idempotency-key` gets its first response. So an author can get a
reply back after it's been deleted or they've left the studio. It has the wording that its note had
then, even if the note has since been reworded, made a draft or deleted.

### Notes and drafts

Any example can be unmarked, even the first, but a request that leaves none gets 409 `no_examples`.
The note keeps its id, its replies and its language.

A new note is published unless `draft` is true, and a revision that leaves `draft` out doesn't
change it. A draft is in no student's passages, even when the coach reads them, and is otherwise
like any note to her. A student who replies to one gets 404, as if it didn't exist, and the coach
gets 409 `draft`. A published note can become a draft again, and keeps its replies.

### Suggestions

The answer is `{reached, items}`, where `reached` counts the places in the studio that have the
note. An item is `{spot, word, symbol, title, text, gains}`, and `gains` is how many more places the
note would reach with that spot as an example.
- A place is suggested if it's in the note's language, the note doesn't appear there, and it
  wouldn't bring in an exception. Its own sound has to fit the description's `sound`, or with
  `?symbol=`, to be that symbol. A symbol that isn't one sound with no stress mark gets 400
  `bad_symbol`.
- Places that would give the same description are one suggestion, at the first of them.
- The largest `gains` comes first, and ties go in the order of the note's passages. `?limit=` keeps
  the top 1 to 200, or 50 by default. There's no cursor.
- Each request reads all of the studio's lyrics in that language. That takes a second or two for 200
  full pieces. The worst that was tried, with 1,000, took 8 s and 400 MB.

### Replies

A reply is `{id, note, note_text, student, student_name, author, text, sent_at}`, whether it's just
been posted or is in a list. Its `student_name` is that of the student whose thread it's in, even if
the coach is its `author`. Its `note_text` is the note's whole current text, whether or not the note
still reaches that student's pieces. While the note is a draft, that's null for the student, and the
coach still gets it in either list.

## After an update

A release that reads IPA differently updates the stored notes when it first starts. If it can no
longer tell an exception from the examples, that note's marks now clash. So every note is shown with
`clashes`, which is empty unless that has happened, and is then what a 409 `clash` has as its
`detail`.
- Such a note keeps its marks, its replies and its old `description`, which may not fit its examples
  as they're now read. It appears where that fits, which may be nowhere, and it has no suggestions.
- Its `text` and `draft` can be changed, and its pieces can be revised as under any other note.
- A request that changes its marks is only accepted if it leaves no clash, so unmark all of the
  exceptions that are named at once, or else their examples.

Going back to a release from before `clashes` takes a backup.

## What's checked

Run `stet prove` for the proofs, and `stet test --scripts` for the tests.

**These are proved** of the functions behind the routes, whenever they return an answer:
- Each sound has one spot, and is described with its own neighbors, stress, and the edges of its
  syllable and word.
- When the coach sets a note's marks, it gets just those, with at least one example and all in its
  language. Its description is the narrowest that fits the examples.
- Marks clash just when no description fits the examples and leaves out the exceptions. Each
  exception that can't be kept out is then named, with examples that bring it in.
- A note is never at its exceptions or in another language. Elsewhere, it appears just where its
  description fits.
- A student's pieces are ordered by their next performances. Their pages keep that order, and each
  has just the lines with published notes between its start and its end. The next page starts there,
  as long as the order and the lyrics stay the same.
- A reply is only handed to its student and the coach. Anyone else who asks for it by id, or for a
  list that isn't their own, gets the same answer whether or not it exists.
- A listed reply has its note's current text and its student's name. But only the coach is handed a
  draft, or its text in a reply.
- In the lyrics that are searched, `reached` and `gains` are exact, and the largest gains come
  first. A suggestion is only left out for `limit`, or for an earlier one with the same description.
  If nothing has changed and the note has room for a mark, taking one gains that much with no clash.
- Where there's a coach code, opening a studio is approved just when that code is given.
- The server tries the update before it answers any request. A note that's read again keeps its
  text, `draft` and marked spots, and gets the description or the clashes that those get today.

**The proofs have limits.** They start after the IPA is read, so a misread sound can still misplace
a note or cause a false clash. They don't show that a route passes on the right caller and data,
sends all that it gets back, or accepts a fair request. They don't cover a repeated write, crashes
or timing, and they trust the server library's sign-in and store.

**Some rules are checked on every save** instead. Those say who may change each row, that lyrics
don't change under a mark, that a note keeps its language, that a draft gets no new reply, and that
a studio stays within its quotas. They also say that a repertoire has only its studio's pieces and
lists each once, including its programs'. The proof about pages relies on that.

**The rest is only tested:**
- Tests cover reading IPA, including its written words, dots, ties, equal spellings and the parts of
  a syllable. Each letter's qualities are compared with a list of phonetic names that was written by
  hand, and that no phonetician has checked.
- The routes are compared with a plain model of notes, repertoires, suggestions and replies. Other
  tests cover limits, the size of a page, stale cursors, simultaneous requests and crashes.
- Tests check the titles, lyrics, wording and authors that are shown, the order of ties and
  programs, that a clash names no needless example, and that suggestions search every piece and
  list nothing twice.
- Tests check that no other request reveals a reply to an outsider, or shows a student that there's
  a draft that was never published. They also check how the settings are read, and that the coach
  code is never shown or logged.
- Tests check that an update reaches every note and keeps its replies, and how a note with clashes
  is shown and revised.

## The code

src/diction/ has the phonetics and the matching, with no input or output, and src/routes/ has the
HTTP API. src/state.stet and src/note.stet have the stored data, and src/state/ has its rules,
quotas, removals and update. src/approval.stet says who may open a studio, and src/access.stet says
who may do what in one. src/privacy.stet is only a proof. NOTES.md has the rules that must always
hold, the smaller rules and the limits.
