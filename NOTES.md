# Notes

## Open questions
- **Should a mark that clashes be kept?** The spec says only that the coach is told. Here the whole
  request is refused, and the note stays as it was. The description is already the narrowest, so an
  exception at a place where the note now appears always clashes, until she unmarks an example.
- **How far do a sound's surroundings go?** Here a spot is one sound, and its surroundings are the
  sound on each side, its syllable's stress, and its position in the syllable and the word. They
  stop at the word's edge, unless the coach links two words with ‿.

## Rules that must always hold
1. A note never appears at a spot that I marked as an exception.
2. A note never appears in another language's lyrics.
3. A note's description fits all my examples, and no narrower one would.
4. If no description fits both my examples and my exceptions, I'm told which ones clash.
5. As a student, I see a note at every matching place in my own pieces, and nowhere else.
6. The passages for my next performance come first.
7. Only my coach and I can see my replies.
