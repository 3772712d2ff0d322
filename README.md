# The Cat Helps Write

A word game on a 2D canvas. A scribe's cat has stepped in the ink, and leaps about the page
stamping letters ahead of you. Type words that reach each paw print with that very letter, and it
blossoms into a gilded capital. Miss, and it stays as a blot.

    stet run --watch    # serves the page at http://127.0.0.1:8080
    stet test           # needs Node 22.15 or later, and Chromium
    stet prove
    stet release        # writes the site to site/dist

It's written in Stet, whose pages are experimental. It has only been tried in Chromium.

## Playing

Type a word, and press **Space** to ink it. **Enter** ends the line, **Backspace** takes back a
letter, and **Escape** takes back the word being typed. You can also click a word in the list, and
a phone gets keys on the screen. **?** asks the mouse to solve the line, three times a page.

There are five folios, from a sleepy Lauds to a frantic Matins. Gild half of a folio's goal for one
star, all of it for two, and leave no blots for three. A capital is worth 10 points, or 30 for J, Q,
X and Z, multiplied by the number of capitals in its word. A word that's new to the page also earns
a point a letter. A finished page can be saved as a picture. The browser keeps your best results
and whether the sound is on, but not a half-written page.

## The rules, and how they're kept

These are **proved**, by the claims in site/src/rules/manuscript.stet. No other file can change a
page.

- Only listed words are inked, and any listed word that's been typed can be.
- Each letter takes one square, and two words have exactly one space or one line break between them.
- No word is split across lines, not even the one being typed.
- A print never lands on writing, or on another print.
- A print never lands on the word being typed, nor on a square that any listed ending of that word
  would need, nor on its space.
- A print is only added along with a plan: listed words that carry on from what's written and typed
  on its line, and absorb all of that line's other prints too. The plan is checked on every call,
  and the proof is that the check lets no unfair print through.
- A print is gilded exactly when an inked word has its letter in its square. Any other print that
  the quill has passed is a blot.

A cat that never stepped would pass those proofs. So these are **only tested**:

- The search finds a plan whenever there is one, as compared with a slow model.
- A scribe who plans each line never has to blot, and at a key a second meets enough prints for
  three stars. Someone who types much faster can outrun the cat.
- The score, the hints, the suggested words, the saved results, the keys and the phone's layout.
- The canvas, by reading back pixels of a letter, the prints, a flower, the cheese and the cat.

The shapes of the letters, the pencilled hint and the numbers in empty squares were only checked by
eye. The sounds are played in tests, but nobody has listened to them.

## Where the brief was silent

- A word that outgrows its line moves whole to the next, and comes back if it's shortened. On the
  last line, the extra letter is refused.
- A word that fills its line needs no space. Spaces can't be doubled, and no line can be left empty.
- An inked word is final.
- A line that has a blot, or a print that can't be saved, gets no more prints.
- The cat allows itself an extra print after 15 seconds without a word, and another after 30. It
  also hurries when it has made too few for the folio's goal.
- The list has about 7,000 words of up to eight letters, so some real words are refused. To add
  one, put it in its alphabetical place in site/src/rules/words.txt.

## The code

site/src/rules has the game, with no vars or views. site/src/art draws it, including the
handwriting, so there are no fonts or images to load. In site/src, game.stet has the state, and
most of the other files are views. transcript.stet describes the canvas for a screen reader.

The page uses Stet's look, icons and dialogs. It leaves out widgets/combobox, since words are typed
on the canvas and not in a field, and Enter has to end the line. It leaves out widgets/shortcuts,
since nearly every key is text and not a command.
