# Reviews

## 2027-01-08, of 6c64d03

Two bugs were found. Neither is in changing a word.

### Bugs

**1. A crash loses the stars of a page that was just finished.**

- Input: in a new browser profile, finish Lauds with three stars. The page says "Your best at Lauds
  is 251 points." Click "On to Terce", and ink "the". Ten seconds later, kill Chromium with SIGKILL.
  Open the game again in the same profile.
- Right answer: Lauds has its three stars. README.md says that the browser keeps your best results,
  and the later work on Terce does outlast the crash.
- What it did: Terce came back with "the", but Lauds had no stars and no best result, even after
  another reload. The finished page is gone too, so it has to be played again. "Write it again" does
  the same. The result was lost in all five runs that were killed after 3 or 10 seconds, and kept in
  two that were killed after 20 and 30. It was also kept when the finished page was still on the desk.

**2. On a phone, the page after a finished one opens scrolled out of view.**

- Input: on a touch screen of 800 by 360, finish Lauds by tapping "a" and "End the line" seven times.
  Scroll down just far enough to see "On to Terce", and tap it.
- Right answer: the new page, its keys and the score are in view, as they are after a change of
  word. README.md says that they're "all in view without scrolling" on this screen.
- What it did: the screen stayed 260 pixels down, showing the word list and the page's bottom
  margin. The score, the first six lines and two rows of letters were above it, and the cat made its
  first prints unseen. After "Write it again", no line or letter key was in view. At 320 by 568,
  both buttons left the score off the screen, and "Write it again" hid the first line too. At 390 by
  700 everything was in view. Scrolling up by hand puts it right.

### For the owner to decide

README.md names each of these, so they aren't counted as bugs. Each was tried, and can hurt a player.

1. **The cat in an old tab can overwrite newer writing.** Ink "the" in one tab. Open a second, write
   three lines there, and close it. Look at the first for 20 seconds, pressing nothing, and reload.
   The three lines are gone, and the page has only "the". Should a print alone count as the latest
   change?
2. **A click in the list can still cost the owed word, or the third star, with no warning.** On the
   first commission, ink "the cat", with an N in square 13 as the only print. "and never" would
   finish the line. The list offers "ax". Click it, and "never" still has its squares, but can't be
   written without a blot. Nothing says so unless you pay the mouse. Should room count the prints?
3. **A change can be refused for prints that are already blots.** On "happy birthday my dear old
   furry friend", with an H and an A in squares 9 and 10, ink "the cat a", which blots both. Changing
   "happy" to "birthday" is refused, as there's "no way to write that word without a blot". Yet
   "birthday" can then be inked in squares 11 to 18 with no new blot. The ticket lets each owed word
   be changed.

### What else was tried, and held

All of this was on the built site in Chromium, except the last, which ran on the rules alone.

- Changing a word by click and by touch, at 320 by 568, 568 by 300, 800 by 360 and on a desktop.
  That included a double click, typing on with no pause, leaving by Escape or the backdrop, and a
  message of seven eight-letter words. Curly quotes, bare marks and 100,000 letters were refused
  with a reason. The ticket's case 8 gave the lists that it should.
- Three minutes of random play on random messages, with 84 changes of word, 33 refusals and 47
  reloads. No change touched the writing or the cheese, or moved a print, and every page came back.
- Eleven damaged or forged kept pages, each of which gave a fresh Lauds.
- A Matins commission in real time at eight keys a second, and again with the processor slowed
  fourfold. Both earned three stars.
- 2,560 simulated pages of Matins' two commissions, at two and eight keys a second, on new seeds.
  All earned three stars, and the fewest capitals were 29, for a goal of 28.

No other browser, real phone or screen reader was tried.

## 2027-01-08, a second look, of 58cf9f9

The code is that of the review above, so its bugs stand. Three more were found, none in the rules.
The last two are small.

### Bugs

**1. After the browser's graphics restart, the page stays blank, and so does its saved picture.**

- Input: in a window of 1920 by 1080, write "the cat", "sat on" and "my book" on three lines. Then
  restart Chromium's GPU process, as a driver reset would, by sending `Browser.crashGpuProcess` over
  the DevTools protocol. The tab lives on, and the canvas gets `contextlost` and `contextrestored`.
- Right answer: the page is drawn as before, since the browser has given the canvas back. "Save a
  picture" saves the finished page, as README.md says.
- What it did: the parchment, the ruled squares, the heading and every inked word vanished. The
  prints, the cat and the mouse were left on the bare desk, too small and out of place. Inking
  another word brought the writing back as dark brown on dark brown, with no squares to count. On a
  finished page, "Save a picture" saved only the cat, the mouse and the cheese, with no warning.
  "On to Terce" then replaced that page, and still had no parchment 30 seconds later. The parchment
  was lost in all four runs, one of them on a touch screen of 390 by 700. Reloading puts it right,
  and so did turning that screen.

**2. If the clock is set back, one tab's page replaces another's.**

- Input: open the game in two windows. Write three lines in the second. In the first, start Terce
  and ink "dog". Set the clock back five minutes, to before the second was opened, and type "d" in
  the first. The clock was moved by shifting `Date.now` in both.
- Right answer: the second window keeps its three lines, as it did until the clock moved. README.md
  says that "each tab carries on with its own page".
- What it did: the second window's page became "dog" with "d" being typed, and no question was
  asked. The three lines were gone.

**3. In a light high-contrast theme, the current folio's button can't be read.**

- Input: open the game with `forced-colors: active` and `prefers-color-scheme: light` emulated.
- Right answer: "Lauds" is as readable as the other buttons, which are black on white.
- What it did: it was pale cream, rgb(245 232 200), on near white, and looked disabled. On a
  commission, the same happened to "Commissions". The buttons still work.

### For the owner to decide

1. **Your own message can be lost with no question.** Open "happy birthday my dear old furry friend"
   as your own, ink nothing, reload, and click Terce. The message is gone, and its field is empty.
   README.md only promises a question for a half-written page. Should a message count as writing?

### What else was tried, and held

All of this was on the built site in Chromium. The first two ran on a simulated frame clock.

- 58 pages of random play, over all five folios and all ten commissions, against a separate model
  written in JavaScript. It agreed on the fairness of 1,202 prints, on 248 answers from the mouse
  and their cheese, on 349 warnings, and on every score and star. None of the 130 hints that were
  followed, or the 152 words that were clicked, made a blot.
- Two messages of one's own at Matins, one of them seven eight-letter words, at 2, 8 and 16 keys a
  second. README.md makes no promise for these, but all 24 pages earned three stars.
- Double clicks and double taps whose second half lands on a new button: a commission over "Start
  afresh", and a page's last word over "On to Terce" or "Write it again". None lost a page, though
  two taps 450 ms apart count as separate, and do. Holding Enter on a folio's button lost nothing.
- Typing behind the instructions, the commissions and the question about a fresh page. Typing on
  after the cat took the focused word out of the list, and after leaving and pressing Back.
- Two windows finishing pages at once, which kept both results. Storage that filled up during a
  page, which the game said.
- Messages with a tab, markup, or one word seven times. One with a no-break space is refused as
  having six words, which may puzzle someone who pasted it.

No other browser, real phone or screen reader was tried.
