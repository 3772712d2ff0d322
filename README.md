# The Cat Helps Write

This is a word game for the browser. A scribe's cat has stepped in the ink, and leaps about the page
stamping letters ahead of you. Type words that reach each paw print with that very letter, and it
blossoms into a gilded capital. Miss, and it stays as a blot.

    stet run --watch    # serves the game at http://127.0.0.1:8080
    stet test --scripts # needs Node 22.15 or later, and Chromium
    stet prove
    stet release        # writes the site to site/dist

It's written in Stet, whose pages are experimental. It has only been tried in Chromium.

## Your first line

Open the game for the first time, and you have a blank page of seven lines. Then try this:

1. Type `my` and press **Space**, which inks the word. You have 2 points and no blots.
2. Type `zz`. The remark is "No listed word starts with “zz”." Press **Escape** to take it back.
3. Type `cat` and press **Enter**, which ends the line. Line 1 now reads "my cat".

If the cat left any prints on that line, each is now a capital or a blot. On the next line, choose
words that put the right letters on its prints. **Backspace** takes back one letter, and **?** asks
the mouse for help. You can also click a word in the list, and a phone gets keys on the screen.

## The rules

Each subject below says which of its rules are **proved** for every input, by the claims in
site/src/rules, and which are **only tested**. A proved rule that's **checked on every call** is one
where the game checks its own answer as it runs, and drops a bad one.

### Writing

These are proved:

- Only listed words are inked, and any listed word that's been typed can be.
- Each letter takes one square, and two words have exactly one space or one line break between them.
  A word that fills its line needs no space, and no line can be left empty.
- No word is split. One that outgrows its line moves whole to the next, and comes back if it's
  shortened. A letter is refused exactly when the word would outgrow a whole line or the page.
- Inking clears what's typed, and leaves the quill one space on, or at the start of the next line if
  this one is used up. Enter inks the word too, and goes to the line after it.
- An inked word is final, a print stays in its square, and a capital or a blot stays as it is.

It's only tested that Space, Enter and Escape don't repeat while they're held.

The list has about 7,000 words, so some real ones are refused, and it hasn't been checked against a
dictionary. It's tested that each has only small letters, and eight at most. To add a word, put it
in its alphabetical place in site/src/rules/words.txt. Removing one can cost someone a kept page.

### The cat

These are proved, however much the cat hurries:

- A print never lands on writing or on another print. Nor does it land on the word being typed, on a
  square that any listed ending of that word would need, or on its space.
- Each print comes with a plan: listed words that carry on from what's written and typed on its
  line, and absorb all of that line's prints. So a line that has a blot, or a print that can't be
  saved, gets no more. If the word being typed can only be finished by moving down to that line, the
  plan begins with it. The square and the plan are checked on every call.
- If your writing makes its square unfair while the cat is in the air, it turns away. Each print
  leaves the cat standing on it.

These are only tested:

- A scribe who plans each line never has to blot. At **up to eight keys a second**, that scribe
  meets enough prints for three stars, on each folio and each of the ten commissions. There's no
  such promise if you're quicker, skip lines before the first print, or write your own message.
- The cat makes more prints when it has made too few for the goal. Once the page has a word, it also
  allows itself an extra one after 15 seconds without another, and a second after 30. A line break
  alone isn't a word.
- It moves eight times as fast while the inked words are ahead of two keys a second, and never
  hurries for a slow writer. If you stop to think, you can save up a line's worth of keys, and type
  them at any speed.
- The game stands still behind any dialog, so the cat makes no print and loses no patience. If it
  was in the air, it lands afterward.

### Points and stars

There are five folios, from a sleepy Lauds to a frantic Matins, each with a goal of so many
capitals. These are proved:

- A print is gilded exactly when an inked word has its letter in its square. Any other print that
  the quill has passed is a blot.
- A capital is worth 10 points, or 30 for J, Q, X and Z, multiplied by the number of capitals in its
  word. A word that's new to the page also earns a point a letter. What a word has earned never
  changes.
- Half of the goal earns one star, and all of it earns two. The third also needs no blots, and on a
  commission, all seven words. Another capital or delivery never costs a star.

It's only tested that a folio's button, and "On to" on a finished page, open the plain folio. You're
asked before a fresh page replaces a half-written one, and a finished one can be saved as a picture.

### Help

These are proved:

- A word that the list suggests is listed, finishes what's typed, and can be inked there without a
  new blot. It may still leave no way to save the later prints, or to deliver an owed word cleanly.
- The mouse starts with three pieces of cheese. One pays for a whole line, and only for a
  line that has prints ahead. A refusal costs neither cheese nor typing.
- A hint takes back the word being typed. It's listed words that absorb every print that's waiting
  on the quill's line, and it follows what you then type.
- The search finds such words whenever there are any. So the mouse only calls a line hopeless, or
  sees no prints ahead, when that's true of the line that shows the word being typed.
- The empty squares up to a line's next print are numbered by the length of a word that ends there.

These are only tested:

- The list counts every word that it should, as compared with a slow model.
- If the word being typed has moved down, the hint is for the line that it left. If there's nothing
  to save there, the mouse waits until the word is inked or taken back.

### Commissions

A commission is a folio with a message of seven listed words, one owed on each line. The rules above
hold for it too. The **Commissions** button lists ten, two for each folio. These are proved:

- A line's word is **delivered** when exactly that word is inked anywhere on that line, even over a
  blot. It's **missed** when the quill leaves the line without it. Neither is ever undone.
- A delivery earns 20 extra points, once, and they're never multiplied. Anywhere else, the word is
  an ordinary one.
- No key, print or hint changes the message. Writing the page again keeps it as it then stands.
- While a line's word is owed, the plan that comes with each print there includes that word. That
  too is checked on every call.
- **Room** for the owed word is counted in squares, whatever prints are in them. The word is found
  to have none exactly when it wouldn't fit after the one being typed. While the line has room for
  it, the list suggests nothing that would take that away.
- A hint includes the owed word whenever any plan for the line does. When the mouse is asked, it
  says that it left the word out exactly if it did.

These are only tested:

- You're warned if inking a word would leave the owed one no room, unless it would also blot. Once
  there's no room, each further word on that line gets the warning.
- The list says so if making room leaves it nothing to offer.
- A hint stays until the word and the prints are both done, and the mouse says so if your typing
  costs it the word. If only the word is left, asking gets the usual answer of no prints ahead.
- The cat has its folio's letters, pace and goal. Fewer prints are fair, so it thinks of up to 40
  for each step, and not the usual 8.
- Below the ten, you can type a **message of your own** and choose its folio. Spaces separate its
  words. Case is ignored, as are the marks .,;:!? at a word's end or standing alone. The message
  stays in its field as you typed it, until the game is reloaded.

### Changing a word

On a message of your own, you can choose an owed word by click, tap or keyboard, and type another,
as often as you like. Escape backs out. These are proved:

- A word can be changed exactly when it's still owed, and the new one is listed, isn't already inked
  on that line, and isn't **barred**. It's barred exactly when prints are waiting on the line and
  can all be saved, but not along with it. So waiting prints that could be saved still can be.
  Passed prints and the word being typed never bar a change, and nor does lack of room alone.
- A change leaves the writing, the quill, the typing, the prints and the other six words as they
  were, and delivers or misses nothing. A change that's refused changes nothing.
- A change is refused on any page that isn't marked as your own.

These are only tested:

- The ten commissions aren't marked as your own when they're opened, so they keep their messages.
- What you type is read as a message is, and must be exactly one word. It then becomes the line's
  word for every purpose, and costs no cheese. If it's refused, you're told why, and it stays to be
  corrected.
- If the new word has no room, the remark says so, ahead of any warning about the one being typed.

### Coming back

The browser keeps the page that's on the desk, your best results, and whether the sound is on. These
are proved:

- Whatever is stored, the page that opens keeps the rules of writing, since it's written afresh by
  the same moves. It has no more than three pieces of cheese.
- A kept page is either refused, or comes back with the same folio, message, words, typing, prints,
  cheese and paid hint, and so the same score. That's checked on every call. Your own message comes
  back as your own, and one of the ten doesn't.

These are only tested:

- A page that was really played is never refused, and nothing that's stored makes the game panic.
  The cat comes back to its puddle, with all of its patience.
- A kept page is refused, and a fresh Lauds opens, for any of these reasons:
  - A print isn't one of its folio's letters, or a line's prints couldn't all have been saved.
  - Its message isn't seven listed words.
  - A word, the quill or the cheese is where no moves could have left it.
  - A line's prints bar its word. That's allowed if the message is your own, and the line could have
    been changed to that word after one of the words on it.
- A kept message that isn't on offer at its folio counts as your own, even if it isn't marked so.
- Each folio and each of the ten commissions keeps its own best result. A message of your own keeps
  none, even if it's the same as one of the ten.
- The page and every best result outlast a crash, and results from earlier releases still count.
  That's simulated, and test/crash.mjs also kills a real Chromium.
- Each tab carries on with its own page, and the one that you changed last is kept, with all of its
  prints. A tab that you've only looked at has its prints kept too, unless the page has changed
  since in a tab that you've played in. Write in it, and its page is the one that's kept again.
  This is compared with a model, over random moves, prints and reloads.
- If nothing can be stored, a line beside or below the page says so.

### The screen

It's proved that the lists of waiting, gilded and blotted prints, which a screen reader is given,
are complete and in reading order. These are only tested:

- On sixteen sizes of touch screen, the page, its keys, the mouse's button, the score and the owed
  word are all in view without scrolling. No phone's own keyboard was tried.
- On a phone, the score and the word for the quill's line are above the page, and the whole message
  is below the keys. The screen scrolls back to the page after a change of word, a fresh page or a
  reload.
- A delivered word is red and underlined. The numbers in empty squares are brown italic type, and
  never smaller than 11 pixels.
- Within a second of a restart of the browser's graphics, the whole page is drawn again, and a saved
  picture is whole both during and after it. test/graphics_restart.mjs does that to a real Chromium.

## What the proofs and tests leave out

- The proofs are about calls that return, so they don't rule out a panic or a hang. Whole pages of
  random moves test for those. The proofs also take the word list as it is.
- They would pass a cat that never stepped, a list that suggested nothing, or a game that refused
  every kept page or every change of word. The tests rule those out, and hold one page of each folio
  to its recorded prints, hints and remarks.
- They don't cover game.stet, which ties the rules to the screen. So it's only tested that each key
  and button makes the right move, that the cat is told of it, that each change is stored, and that
  only opening a page replaces one. The same goes for the remarks and all other text.
- Of the drawing, they only say that a print is never lettered with another's capital, and that a
  word's letters are only sent to their own squares. Drawing nothing would pass, and those three
  claims in site/src/art assume that Stet's experimental model of a page is right.
- The tests read back the pixels of the canvas and the saved picture. They match letters and the
  numbers 1 to 11 with the tracings in site/src/alphabet.txt and numerals.txt. The numbers were
  traced in Liberation Serif, so a machine that has Georgia may misread them. A blot, the cursor, a
  flower, the cheese and the cat are each found by a few pixels. The tracings, the heading and the
  ornaments were only checked by eye.
- A test counts the notes that are sent to the speaker, but nobody has listened to them.

## Known limits

- If the clock is set back to before a tab was opened, another tab's page can replace its own.
- A browser has no lock on its storage, so a key can lose to another window's print that comes
  within a few milliseconds of it.
- In a light high-contrast theme, the current folio's button can't be read.
- A no-break space doesn't separate a message's words.
- A message of your own is replaced without a question if nothing is written.
- A crash can undo a recent change to the sound switch.

## The code

site/src/rules has the game, with no vars or views. site/src/art draws it on a 2D canvas, including
the handwriting, so there are no fonts or images to load. In site/src, game.stet has the state,
drawer.stet stores it, transcript.stet describes the canvas for a screen reader, and most of the
other files are views. The tests share their scribes in rules/scribes.tests, and their ways of using
the page in player.tests and stored.tests.

The page uses Stet's look, icons and dialogs. It leaves out widgets/combobox, since words are typed
on the canvas and not in a field, and Enter has to end the line. A message and a changed word go in
plain fields, since they're read as free text and not picked from a list. It leaves out
widgets/shortcuts, since nearly every key is text and not a command. It leaves out extra/data_table,
since the ten commissions are a list of buttons in a fixed order, with nothing to sort or filter.
