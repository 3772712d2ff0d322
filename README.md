# The Cat Helps Write

A word game on a 2D canvas. A scribe's cat has stepped in the ink, and leaps about the page
stamping letters ahead of you. Type words that reach each paw print with that very letter, and it
blossoms into a gilded capital. Miss, and it stays as a blot.

    stet run --watch    # serves the page at http://127.0.0.1:8080
    stet test --scripts # needs Node 22.15 or later, and Chromium
    stet prove
    stet release        # writes the site to site/dist

It's written in Stet, whose pages are experimental. It has only been tried in Chromium.

## Playing

Type a word, and press **Space** to ink it. **Enter** ends the line, **Backspace** takes back a
letter, and **Escape** takes back the word being typed. You can also click a word in the list, and
a phone gets keys on the screen. **?** asks the mouse to solve the line, three times a page.

There are five folios, from a sleepy Lauds to a frantic Matins. Gild half of a folio's goal for one
star, all of it for two, and leave no blots for three. A capital is worth 10 points, or 30 for J, Q,
X and Z, multiplied by the number of capitals in its word. A word that's new to the page also earns
a point a letter. The cat keeps up with a scribe who types **up to eight keys a second**. Anyone
quicker may finish before it has made enough prints for the goal.

A finished page can be saved as a picture. The browser keeps your best results, whether the sound is
on, and the page that's on the desk, so you can leave and come back to it. Starting afresh replaces
that page, and the folio buttons ask first if it's half written.

## Commissions

A commission is a folio with a message of seven listed words, one owed on each line. The
**Commissions** button lists ten, two for each folio, and each keeps its own best result. There you
can also type a message of your own and choose its folio. Spaces separate its words, and case is
ignored, as are the marks .,;:!? at a word's end. No best result is kept for your own.

- A line's word is **delivered** the first time that exactly that word is inked anywhere on that
  line, even over a blot. It earns 20 extra points, never multiplied, and is drawn red and
  underlined. Anywhere else it's an ordinary word. It's **missed** once the quill leaves the line
  without it.
- You're warned if inking a word would leave the owed one no room, unless it would also blot.
  While it has room, the list offers no word that would take that away, and says so if that leaves
  nothing to offer.
- The cat has its folio's letters, pace and goal. While a line's word is owed, it only steps there
  if the line can still be finished with that word and no blot.
- The mouse's hint includes the owed word whenever that can be done without a blot, and stays until
  the word and the prints are both done. Otherwise the mouse says that it left the word out. It
  still only takes cheese for a line that has prints ahead.
- Three stars also need all seven words. "Write it again" keeps the message, and so does leaving
  and coming back.

### Changing a word

On a message of your own, any word that's still owed can be changed, as often as you like and at no
cost. Choose it in the message, by click, tap or keyboard, and type another. The game stands still
meanwhile, and Escape backs out. The new word is then that line's for every purpose, including
coming back and "Write it again". Delivered and missed words can't be changed, and nor can any word
of the ten commissions.

What's typed is read as a message is. It's refused with its reason, and stays to be corrected, if:

- It isn't exactly one listed word.
- That word is already inked on that line. It would be delivered after the fact, and what a word has
  earned never changes.
- Prints are waiting on that line and can all be saved, but not along with that word. Prints that
  the quill has passed never bar a change.

Lack of room alone doesn't refuse a change. The remark then says that there's no room for the new
word, ahead of any warning about the one being typed.

## The rules, and how they're kept

These are **proved**, by the claims in site/src/rules, except where a rule says that a part is only
tested. **Checked on every call** means that the game checks its own answer as it runs, and drops a
bad one. What's proved there is that nothing bad gets past the check.

Writing:

- Only listed words are inked, and any listed word that's been typed can be.
- Each letter takes one square, and two words have exactly one space or one line break between them.
- No word is split across lines, not even the one being typed, and a word only moves down if it
  doesn't fit. A letter is refused exactly when the word would outgrow a whole line or the page.
- Inking a word clears what's typed, and leaves the quill one space on, or at the start of the next
  line if there's no more of this one. Enter inks the word too, and goes to the line after it.
- Whatever the player or the cat does next, an inked word is final, a print stays in its square, and
  a capital or a blot stays as it is.

Prints:

- A print never lands on writing, or on another print.
- A print never lands on the word being typed, nor on a square that any listed ending of that word
  would need, nor on its space.
- The cat only adds a print along with a plan: listed words that carry on from what's written and
  typed on its line, and absorb all of that line's other prints too. So a line with a blot gets no
  more. If the word being typed can only be finished by moving down to that line, the plan begins
  with it. The square and the plan are **checked on every call**.
- If your writing makes its square unfair while the cat is in the air, it turns away.
- However much it hurries, each print passes those same checks, and leaves the cat standing on it.
- A print is gilded exactly when an inked word has its letter in its square. Any other print that
  the quill has passed is a blot. The lists of waiting, gilded and blotted prints, which a screen
  reader is given, are complete and in reading order.

Commissions:

- A page's message is seven listed words, and no key, print or hint changes it. The rules above hold
  with or without a message. Reading a typed message or word is only tested.
- The ten commissions keep their messages. It's proved that a change of word is refused on any page
  that isn't marked as your own. That the ten are never marked so, when they're opened or come back,
  is only tested.
- On a message of your own, a word can be changed exactly when it's still owed, and the new one is
  listed, isn't already inked on that line, and isn't barred by its prints. They bar it exactly when
  some are waiting there and can all be saved, but not along with it. That the word you type is put
  to this rule, and becomes the line's word, is only tested.
- If prints are waiting on a line, and could all be saved before a change of its word, they can be
  saved along with the new one.
- Changing a word leaves the inked words, the quill, the word being typed, the prints and the other
  six words as they were, and delivers or misses nothing. "Write it again" then has the page's new
  message. A change that's refused changes nothing. That it costs no cheese is only tested.
- A word counts as delivered exactly when it's inked on its own line, and as missed exactly when the
  quill has left that line without it. Neither is ever undone. A delivered word pays its 20 points
  once, and no other word pays them.
- The cat never spoils a commission. Unless a line's word is already inked on it, the plan that
  comes with a print includes that word. That too is **checked on every call**.
- A hint that's paid for includes the owed word whenever any plan for the line does. When the mouse
  is asked, it says that it left the word out exactly if it did. Saying so when the typing changes
  the hint is only tested.
- The owed word is found to have no room exactly when it wouldn't fit after the word being typed.
  That the warning is then shown is only tested.

Scores and help:

- The points, the counts of capitals and blots, and the stars are as Playing and Commissions say.
  What a word has earned never changes, and another capital or delivery never costs a star.
- A suggested word is listed, finishes what's typed, and can be inked there without a new blot. If
  the owed word has room, it's that word or leaves it room. Room only means enough squares, so after
  a suggested word there may be no way to save the later prints, or to deliver without a blot.
- A hint is listed words that carry on from what's typed, and absorb every print that's waiting on
  the line. The search finds such a plan whenever there is one, so the mouse only calls a line
  hopeless, or sees no prints ahead, when that's true of the line that shows the word being typed.
- The mouse starts with three pieces of cheese. One pays for a whole line, and a refusal costs
  neither cheese nor typing.
- The empty squares up to a line's next print are numbered by the length of a word that ends there.

Coming back:

- Whatever is stored, the page that opens keeps the rules of writing, since it's written afresh by
  the same moves. It has no more than three pieces of cheese.
- A kept page either comes back with the same folio, message, words, typing, prints, cheese and
  paid hint, and so the same score, or is refused. That's **checked on every call**. Nothing is
  proved about keeping your best results.

The proofs stop in these places:

- They're about calls that return, so they don't rule out a panic or a hang.
- They take words.txt as it is. That it has only small letters, eight at most, is tested.
- They don't cover game.stet, which ties the rules to the screen. So it's only tested that each key
  and button makes the right move, that the cat is told of each move and new word, and that each
  change is stored. It's also only tested that nothing but opening a folio, a commission or a kept
  page replaces the page.
- Of the drawing, they only say that a print is never lettered with another's capital, and that a
  word's letters are only sent to their own squares. Drawing nothing would pass, and those three
  claims in site/src/art assume that Stet's experimental model of a page is right.

The proofs would also pass a cat that never stepped, a list that suggested nothing, or a game that
refused every kept page or every change of word. So these are **only tested**:

- A scribe who plans each line never has to blot, and at up to eight keys a second meets enough
  prints for three stars, on each folio and each of the ten commissions. One who skips lines before
  the cat's first print may not. No such promise is made for a message of your own.
- A page of each plain folio gets the prints, hints and remarks that it did before commissions.
- The cat's pace and patience, that it never hurries for a slow writer, and that it waits behind a
  dialog.
- A page that was really played is never refused, however its words were changed, and nothing that's
  stored makes the game panic. One whose prints spoil a line's word is refused, unless a change of
  word explains it.
- The page and every best result outlast a crash, and results from earlier releases still count.
  That's simulated, and test/crash.mjs also kills a real Chromium.
- Which of two tabs' pages is kept, as compared with a model over random moves, prints and reloads.
  A browser has no lock on its storage, so a key can still lose to another window's print that
  comes within a few milliseconds of it.
- The suggestions count every word that they should, and blame the owed word for an empty list just
  when they should, as compared with a slow model.
- Changing a word by click, keys and touch, and that a phone then shows the page, its keys and the
  owed word. No phone's own keyboard was tried.
- The remarks, the saved results, the keys, the question before a fresh page, and the text that the
  page shows. On sixteen sizes of touch screen, upright and on their sides, the page, its keys,
  the mouse's button, the score and the owed word are all in view without scrolling, however a fresh
  page is opened.
- That a careless scribe meets no panic or hang, over whole pages of random moves.
- The canvas, by reading back its pixels. All 26 small letters, all 26 on a paw, a few gilded
  capitals and a hint are matched with the tracings in site/src/alphabet.txt. So are the numbers 1
  to 11, with those in numerals.txt. They were traced in Liberation Serif, and a machine that has
  Georgia may misread them. Their size and darkness are measured on each touch screen. A blot, the
  cursor, a flower, the cheese and the cat are each found by a pixel or a few.
- Within a second of a restart of the browser's graphics, the whole page is drawn again, and a saved
  picture is whole both during and after it. test/graphics_restart.mjs does that to a real Chromium.

Those tracings, the heading and the ornaments were only checked by eye. The saved picture is
decoded, and its letters, a capital, a blot and the red, underlined words are read in the same way.
A test counts the notes that are sent to the speaker, with the sound on and off, but nobody has
listened to them.

## Where the brief was silent

- A word that outgrows its line moves whole to the next, and comes back if it's shortened. On the
  last line, the extra letter is refused.
- A word that fills its line needs no space. Spaces can't be doubled, and no line can be left empty.
- An inked word is final. Space, Enter and Escape don't repeat while they're held.
- A hint takes back the word being typed. If that word has moved down, the hint is for the line that
  it left, and if there's nothing to save there, the mouse waits until it's inked or taken back.
- A line that has a blot, or a print that can't be saved, gets no more prints.
- The cat allows itself an extra print after 15 seconds without a word, and another after 30, but
  not before the page's first word. A line break alone doesn't count as a word. It also adds more
  when it has made too few for the folio's goal.
- The game stands still behind the instructions, the list of commissions, a change of word and the
  question about a fresh page, so the cat makes no print and loses no patience. If it was in the
  air, it lands once they're closed.
- The cat moves eight times as fast while the inked words are ahead of two keys a second. A scribe
  who stops to think can save up a line's worth of keys, and type them at any speed.
- A kept page is refused if a word, the quill or the cheese is where no moves could have left it, or
  if a print isn't one of its folio's letters, or a line's prints couldn't all have been saved, or
  if its message isn't seven listed words. It's also refused if they couldn't have been saved along
  with the line's word, unless the message is your own, and that word could have been changed to
  after one of the words on that line. A fresh Lauds then opens. So taking a word off the list can
  cost someone their kept page.
- Marks that stand alone in a typed message aren't a word. A message of your own sets no record even
  if it's the same as one of the ten, and it stays in its field until the game is reloaded.
  Changing a word doesn't change that field.
- A folio's button, and "On to" on a finished page, always open the plain folio.
- Room for the owed word is counted in squares, whatever prints are in them. Once there's none, each
  further word on that line gets the warning.
- The word being typed has no say in whether prints bar a change, since it can be taken back.
- If a line's prints are done and its word isn't, the mouse's hint stays, but asking again gets the
  usual answer that there are no prints ahead.
- Fewer prints are fair on a commission, so the cat thinks of up to 40 for each step, and not 8.
- On a phone the score is above the page, with the word for the quill's line. The whole message is
  below the keys. A word is changed there, and the screen then scrolls back to the page.
  It does the same when a fresh page is opened, and after a reload.
- The cat comes back to its puddle, with all of its patience.
- Each tab carries on with its own page, and the one that you changed last is kept, with all of its
  prints. A tab that you've only looked at has its prints kept too, unless the page has changed
  since in a tab that you've played in. Write in it, and its page is the one that's kept again.
- If nothing can be stored, a line beside or below the page says so.
- The numbers in empty squares are brown italic type, and never smaller than 11 pixels.
- The list has about 7,000 words of up to eight letters, so some real words are refused. To add
  one, put it in its alphabetical place in site/src/rules/words.txt. It hasn't been checked against
  a dictionary.

## The code

site/src/rules has the game, with no vars or views. site/src/art draws it, including the
handwriting, so there are no fonts or images to load. In site/src, game.stet has the state,
drawer.stet stores it, and most of the other files are views. transcript.stet describes the canvas
for a screen reader. The scripts in test/ drive the built site in Chromium, in order to crash it.

The page uses Stet's look, icons and dialogs. It leaves out widgets/combobox, since words are typed
on the canvas and not in a field, and Enter has to end the line. A message and a changed word go in
plain fields, since they're read as free text and not picked from a list. It leaves out
widgets/shortcuts, since nearly every key is text and not a command. It leaves out extra/data_table,
since the ten commissions are a list of buttons in a fixed order, with nothing to sort or filter.
