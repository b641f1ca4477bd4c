# Diction Notes That Travel

An HTTP service that carries a diction coach's note on one sung word to every place in each
student's repertoire where the same sounds occur. She stores lyrics with their IPA, posts a note on
one spot, and marks other spots as examples or exceptions. The service finds the narrowest
description of sound and surroundings that fits her examples, and shows the note wherever it fits.

## Running it

    stet build
    tmp/main

It listens on `HOST` (127.0.0.1) and `PORT` (8080), and keeps its data in `DATA` (data/). If it's
reached by a domain name, list that in `HOSTS`.

To decide who coaches, set `COACH_CODE` to a random secret of at least 16 characters, and give it to
each coach. The server won't start with a shorter one. Without it, anyone may open a studio if
`HOST` is a loopback address and `HOSTS` is unset, and otherwise nobody may. So behind a proxy, set
the code or `HOSTS`. Existing studios carry on either way, and students never need the code.

## A first note

```sh
api=http://127.0.0.1:8080
get() { curl -s "$api$2" -H "Authorization: Bearer $1"; echo; }
post() { curl -s "$api$2" -H "Authorization: Bearer $1" --json "$3"; echo; }
field() { sed -E "s/.*\"$1\":\"([^\"]*)\".*/\1/"; }

# Cora opens a studio, and Sam enrolls with a code that she gives him.
cora=$(curl -s $api/join --json '{"name":"cora","password":"a long password"}' | field token)
sam=$(curl -s $api/join --json '{"name":"sam","password":"another long one"}' | field token)
studio=/studios/$(post $cora /studios '{"name":"Lieder"}' | field id)
code=$(post $cora $studio/invitations '{}' | field code)
student=$studio/students/$(post $sam $studio/students '{"code":"'$code'"}' | field id)

# She stores two songs, and he will perform the second.
first=$(post $cora $studio/pieces '{"title":"Ich grolle nicht","language":"de",
  "lines":[{"text":"Ich grolle nicht","ipa":"ʔɪç ˈɡrɔ.lə nɪçt"}]}' | field id)
second=$(post $cora $studio/pieces '{"title":"Zärtliche Liebe","language":"de",
  "lines":[{"text":"so wie du mich","ipa":"zoː viː duː mɪç"}]}' | field id)
post $sam $student/performances \
  '{"title":"Recital","starts_at":"2030-05-01T19:30:00+02:00","program":["'$second'"]}'

# Her note on the ç of "Ich" reaches him at "mich", and he replies.
note=$(post $cora $studio/notes '{"text":"Keep it forward, not sh.",
  "spot":{"piece":"'$first'","line":1,"word":1,"sound":3}}' | field id)
get $sam $student/passages
post $sam $student/replies '{"note":"'$note'","text":"I lose it when I sing softly."}'

# Nothing tells the two spots apart, so making "mich" an exception is a clash with "Ich".
curl -s -X PATCH $api$studio/notes/$note -H "Authorization: Bearer $cora" \
  --json '{"add_exceptions":[{"piece":"'$second'","line":1,"word":4,"sound":3}]}'
```

## Shaping a note in private

A note with one example often reaches little more than its own spot. So the coach can post it as a
draft, mark what the service suggests, and publish it when it reaches the right places. This goes on
from the commands above.

```sh
patch() { curl -s -X PATCH "$api$2" -H "Authorization: Bearer $1" --json "$3"; echo; }
song=$(post $cora $studio/pieces '{"title":"Endings","language":"de",
  "lines":[{"text":"Tod Lob zog Lied","ipa":"toːt loːp t͡soːk liːt"}]}' | field id)
ending() { echo '{"piece":"'$song'","line":1,"word":'$1',"sound":3}'; }
curl -s -X PUT $api$student/pieces/$song -H "Authorization: Bearer $sam"

# 1. She posts a draft on the t that ends "Tod". Sam doesn't see it.
draft=$studio/notes/$(post $cora $studio/notes \
  '{"text":"No voice here.","draft":true,"spot":'$(ending 1)'}' | field id)

# 2. It reaches 1 place. The t that starts "Tod" would gain 3, "nicht" 2 and "Lied" 1. To take the
#    note to another sound, she names it: the p of "Lob" would gain 2, since it brings in "zog".
get $cora $draft/suggestions
get $cora "$draft/suggestions?symbol=p"

# 3. She marks "Lob" as an example and "Lied" as an exception, and asks again. It reaches 3 places.
patch $cora $draft '{"add_examples":['$(ending 2)'],"add_exceptions":['$(ending 4)']}'
get $cora $draft/suggestions
get $cora $draft/passages

# 4. She publishes it, and Sam sees it.
patch $cora $draft '{"draft":false}'
get $sam $student/passages
```

**Suggestions** are `{reached, items}`, where `reached` counts the places in the studio that have
the note. An item is `{spot, word, symbol, title, text, gains}`, and `gains` is how many more places
the note would reach with that spot as an example.
- A place is suggested if it's in the note's language, the note doesn't appear there, and it
  wouldn't bring in an exception. Its own sound has to fit the description's `sound`, or with
  `?symbol=`, to be that symbol. A symbol that isn't one sound with no stress mark gets 400
  `bad_symbol`.
- Places that would give the same description are one suggestion, at the first of them.
- The largest `gains` comes first, and ties go in the order of the note's passages. `?limit=` keeps
  the top 1 to 200, or 50 by default. There's no cursor.
- Each request reads all of the studio's lyrics in that language. That takes a second or two for 200
  full pieces. The worst that was tried, with 1,000, took 8 s and 400 MB.

**A draft** is in no student's passages, even when the coach reads them, and is otherwise like any
note to her. A student who replies to one gets 404, as if it didn't exist, and the coach gets 409
`draft`. A published note can become a draft again, and keeps its replies. A new note is published
unless `draft` is true, and a revision that leaves `draft` out doesn't change it.

## After an update

A release that reads IPA differently updates the stored notes when it first starts, with no work by
the coach. But if it can no longer tell an exception from the examples, that note's marks now
clash. So every note is shown with `clashes`, which is empty unless that has happened. Then it's
what a 409 `clash` has as its `detail`.
- Such a note keeps its marks, its replies and its old `description`. It appears where that fits,
  which may be nowhere, and it has no suggestions.
- Its `text` and `draft` can be changed, and its pieces can be revised as under any other note.
- A request that changes its marks is only accepted if it leaves no clash, so unmark all of the
  exceptions that are named at once, or else their examples.

Going back to a release from before `clashes` takes a backup.

## Replies

A reply is `{id, note, note_text, student, student_name, author, text, sent_at}`, in the coach's
list, in a student's list and in the answer to posting one.
- `note_text` is the whole text of its note, as the coach has it now, whether or not the note still
  reaches that student's pieces. While the note is a draft again, it's null for the student, and the
  coach still gets it in either list.
- `student_name` is the name of the student whose thread it's in, even if the coach is its `author`.

A post that's repeated with its `idempotency-key` gets its first response, with the wording that the
note had then.

## Lyrics, spots and descriptions

A line has its `text` and its `ipa`, with the same number of words, separated by spaces. In the IPA:

| Write | For |
|-|-|
| `.` | A break between syllables |
| `ˈ` (or `'`) and `ˌ` | The start of a syllable with primary or secondary stress |
| `t͡s`, `a͡ɪ` | Two letters that are one sound |
| `aː` (or `a:`), `ɔ̃`, `tʲ`, `ɪ̯`, `n̩` | Marks, which belong to the sound before them |
| `a˧˥`, `a˥˧` | Tones. The order of `˥ ˦ ˧ ˨ ˩` is a tone's shape, so these two differ. The order of other marks doesn't matter |
| `lez‿a.mi` | Two words that are linked, so that their sounds are neighbors |

A syllable's *peaks* are its syllabic consonants, and its vowels that aren't glides. If it has more
than one, they must all be untied vowels that stand side by side. Otherwise the line gets 400 for a
forgotten dot, as ˈfraʊ̯ən and ˈzeːn̩ do. That rule has a limit: adjacent vowels, as in ˈɡeːən, are
taken as one syllable, so write ˈɡeː.ən if you mean two. A one-syllable English "fire" is written
faɪə or faɪ̯ə̯.

A consonant can't be tied to a vowel after it, since a tied sound has its first letter's qualities.
So sw͡aʁ gets 400 `bad_lyrics`, and "soir" is written swaʁ or su̯͡aʁ. That rule has a limit too: a
line that was stored before it stays readable and keeps its notes, but its w͡a is still taken as a
consonant, so a note on final ʁ can miss that word. Its piece can't be revised until the tie is left
out, and a mark that this would renumber or change has to be moved first.

Keep to one style of transcription in all of your pieces. nɪçt and ˈnɪçt are different to the
service, and so are aɪ̯ and a͡ɪ, so a note on one misses the other.

A *spot* is one sound: `{piece, line, word, sound}`, counted from 1. Reading a piece shows every
sound's numbers.

A *description* has all that the examples share, out of these:
- For the sound and each of its two neighbors: its symbol, its letter, whether it's a vowel, its
  articulation and manner or its height and backness, and qualities such as voicing and length.
- The syllable's stress, and the sound's position in its syllable and its word.

So one example reaches only the same three sounds in the same position, and more examples widen
that. The ends of "Tod" and "Lob" give "a voiceless plosive that ends a word after oː".

Any example can be unmarked, even the spot that the note was posted on, as long as the note has one
at the end of the request. Otherwise the answer is 409 `no_examples`. The note keeps its id, its
replies and its language. Lyrics can't change under a mark, so to correct them there, first move the
mark to another spot.

## Routes

`POST /join` and `POST /login` take `{name, password}`, and return the bearer token that the routes
below need. `POST /logout` ends a session, and `DELETE /me` closes the account. `POST /studios`
opens your studio with `{name, code?}`, or answers 403 `not_approved` if the operator doesn't allow
it. `GET /studios` lists those that you coach or study in.

These are under `/studios/:studio`:

| Route | Who | Body |
|-|-|-|
| `POST`, `DELETE /invitations` | coach | |
| `POST /students` | anyone with a code | `{code}` |
| `GET /students` | coach | |
| `GET /pieces`, `GET /pieces/:piece` | coach, students | |
| `POST /pieces`, `PUT /pieces/:piece` | coach | `{title, language, lines}` |
| `DELETE /pieces/:piece` | coach | |
| `POST /notes` | coach | `{text, spot, examples?, exceptions?, draft?}` |
| `PATCH /notes/:note` | coach | `{text?, unmark?, add_examples?, add_exceptions?, draft?}` |
| `GET /notes`, and `GET`, `DELETE /notes/:note` | coach | |
| `GET /notes/:note/passages` | coach | |
| `GET /notes/:note/suggestions` | coach | |
| `GET /replies` | coach | |
| `DELETE /replies/:reply` | coach, that student | |

These are under `/studios/:studio/students/:student`, for that student and the coach. `GET` on that
path shows the repertoire, and `DELETE` ends the enrollment.

| Route | Body |
|-|-|
| `GET /passages` | |
| `PUT`, `DELETE /pieces/:piece` | |
| `POST /performances` | `{title, starts_at, program}` |
| `DELETE /performances/:performance` | |
| `GET`, `POST /replies` | `{note, text}` |

A list takes `?limit=` and `?from=`, and returns `{items, next}`. Pass `next` as `from` until it's
null: in a very large studio, a page of passages can be short or even empty. If a page of passages
is refused with `bad_cursor`, the order of the pieces or the lyrics of the one that you're in have
changed, so start again.

An error is `{error, message}`. A clash is a 409 whose `error` is `clash`, and whose `detail` lists
each `exception` that can't be kept out, with the `examples` that bring it in.

## What's checked

The numbers are those of the rules in NOTES.md.

**Proved,** of the functions that do the work behind the routes, whenever they return an answer:
- Once a line's IPA has been read, each sound has one spot. It's described with that sound, its
  neighbors, its syllable's stress, and whether it starts or ends its syllable and its word (3, 5).
- A new or revised note has just the marks that it's given, and at least one example. Its
  description fits every example, and no narrower one does. Its marks are all in one language, and a
  revision can't change that language (3, 10).
- Marks in one language clash just when no description fits the examples and leaves out the
  exceptions. Then every exception that can't be kept out is named, with examples that really do
  bring it in (4).
- A note is never put at one of its exceptions, or in another language's lyrics. Anywhere else, it
  appears just when its description fits (1, 2, 5).
- A student's pieces are put in the order of their next performances, with none lost or added (6).
- A page of passages keeps the order of the pieces. From where it starts to where it ends, it has
  every line with a note, and no other line. The next page starts where this one ends, as long as
  that order and the lyrics stay the same (5, 6).
- A stored reply is only handed to its student or the studio's coach. Anyone else who asks for it by
  its id, or asks for a list that isn't their own, gets the same answer whether or not it exists
  (7).
- A stored draft is only handed to the studio's coach. A student's passages are found from all of
  the published notes, and no draft (5, 11).
- A listed reply has its note's current text and its student's name. If that note is a draft, only
  the coach gets its text (11, 14).
- In the lyrics that are searched for suggestions, `reached` and each `gains` are exact, and the
  largest gains come first. A place that could be suggested is only left out if an earlier one gives
  the same description, or the list is full of others that gain at least as much (12, 13).
- Adding a suggestion as an example causes no clash, and the note then reaches `gains` more places,
  as long as the note and the lyrics haven't changed. A note with 50 marks has no room for it (12).
- Where there's a coach code, opening a studio is approved just when that code is given (8).
- The server answers no request until it has tried to update an earlier release's notes.
- When an update reads a note's marks again, the note keeps its text, its `draft` and each marked
  spot. It gets the description that those marks would get today. If they clash, it keeps its old
  one, and has just the clashes that sending them would get (16, 17).

**Where the proofs stop.**
- They start after the IPA has been read, and take each sound's qualities as given. If a sound is
  misread, a note can still reach the wrong places, miss the right ones or be refused as a clash.
- They end before the routes. It isn't proved that a route passes on the right caller, marks,
  language, pieces and time, that it sends all that it gets back, or that it accepts a fair request.
- A note whose marks clash after an update has a description that may not fit its examples as
  they're now read. So until the coach changes its marks, rule 3 doesn't hold for it.
- They don't cover a write that's repeated with its `idempotency-key`. That gets its first response,
  even if the reply has since been deleted or its note has become a draft.
- They trust the server library's sign-in and store, and say nothing of crashes or timing.

**Checked on every save,** and not proved: who may change each row, that a repertoire has only its
studio's pieces, that it lists each of them once and has all of its programs' pieces, that lyrics
don't change under a mark, that a note keeps its language, that a draft gets no new reply, and a
studio's quotas. The proof about pages relies on no piece being listed twice.

**Only tested:**
- Reading IPA, pairing it with the written words, finding forgotten dots and wrong ties, and telling
  onset, nucleus and coda apart. That includes giving equal spellings one symbol, and reading a
  symbol back (15).
- Each sound's qualities. Every letter is compared with its phonetic name in
  src/diction/chart.tests. That list was written by hand, and no phonetician has checked it.
- That a clash names no needless example, and the order within a program or between two
  performances at the same time.
- That a passage shows the stored title, lyrics and wording of its notes, and a reply its own text
  and author.
- The routes, which src/model.tests compares with a plain model of rules 1 to 6 and 10 to 14.
  That includes keeping a revised note's replies and the order of its examples, and that each list
  of replies is complete and in order. Other tests cover limits, simultaneous requests and crashes.
- That all of the studio's lyrics are searched for suggestions, that ties keep the order of the
  passages, that no suggestion is listed twice, and reading `symbol`. test/library.stet checks the
  gains with 1,000 pieces, and the time with 200.
- That no request lets a student tell that there's a draft, apart from one that they saw while it
  was published (11).
- Reading `COACH_CODE`, `HOST` and `HOSTS`, and that the code stays out of responses and the log.
- That a cursor is refused once the order or its piece's lyrics have changed (9), and how large a
  page can be.
- That an update reaches every stored note and keeps its replies, that the routes show its clashes,
  and what may be revised while it has some (16, 17). src/upgrade.tests starts the whole server on
  rows that are written as an earlier release had them.
- That no other request, including a student's own list and any write, lets an outsider tell that a
  student has replied.

## The code

src/diction/ has the phonetics and the matching, with no input or output. src/routes/ has the HTTP
API, src/approval.stet says who may open a studio, src/access.stet says who may do what in one, and
src/state.stet has the stored data and its rules. src/privacy.stet is only a proof. NOTES.md has the
smaller rules and the limits.
