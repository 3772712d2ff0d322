# Reviews

## 2027-01-08, of 6c64d03

Two bugs were found. Neither is in changing a word.

### Bugs

**1. A crash loses the stars of a page that was just finished.**

- Input: in a new browser profile, finish Lauds with three stars. The page says "Your best at Lauds
  is 251 points." Click "On to Terce", and ink "the". Ten seconds later, kill Chromium with SIGKILL.
  Open the game again in the same profile.
- Right answer: Lauds has its three stars. README.md says that the browser keeps your best results,
  and the later work on Terce does outlast the crash.
- What it did: Terce came back with "the", but Lauds had no stars and no best result, even after
  another reload. The finished page is gone too, so it has to be played again. "Write it again" does
  the same. The result was lost in all five runs that were killed after 3 or 10 seconds, and kept in
  two that were killed after 20 and 30. It was also kept when the finished page was still on the desk.

**2. On a phone, the page after a finished one opens scrolled out of view.**

- Input: on a touch screen of 800 by 360, finish Lauds by tapping "a" and "End the line" seven times.
  Scroll down just far enough to see "On to Terce", and tap it.
- Right answer: the new page, its keys and the score are in view, as they are after a change of
  word. README.md says that they're "all in view without scrolling" on this screen.
- What it did: the screen stayed 260 pixels down, showing the word list and the page's bottom
  margin. The score, the first six lines and two rows of letters were above it, and the cat made its
  first prints unseen. After "Write it again", no line or letter key was in view. At 320 by 568,
  both buttons left the score off the screen, and "Write it again" hid the first line too. At 390 by
  700 everything was in view. Scrolling up by hand puts it right.

### For the owner to decide

README.md names each of these, so they aren't counted as bugs. Each was tried, and can hurt a player.

1. **The cat in an old tab can overwrite newer writing.** Ink "the" in one tab. Open a second, write
   three lines there, and close it. Look at the first for 20 seconds, pressing nothing, and reload.
   The three lines are gone, and the page has only "the". Should a print alone count as the latest
   change?
2. **A click in the list can still cost the owed word, or the third star, with no warning.** On the
   first commission, ink "the cat", with an N in square 13 as the only print. "and never" would
   finish the line. The list offers "ax". Click it, and "never" still has its squares, but can't be
   written without a blot. Nothing says so unless you pay the mouse. Should room count the prints?
3. **A change can be refused for prints that are already blots.** On "happy birthday my dear old
   furry friend", with an H and an A in squares 9 and 10, ink "the cat a", which blots both. Changing
   "happy" to "birthday" is refused, as there's "no way to write that word without a blot". Yet
   "birthday" can then be inked in squares 11 to 18 with no new blot. The ticket lets each owed word
   be changed.

### What else was tried, and held

All of this was on the built site in Chromium, except the last, which ran on the rules alone.

- Changing a word by click and by touch, at 320 by 568, 568 by 300, 800 by 360 and on a desktop.
  That included a double click, typing on with no pause, leaving by Escape or the backdrop, and a
  message of seven eight-letter words. Curly quotes, bare marks and 100,000 letters were refused
  with a reason. The ticket's case 8 gave the lists that it should.
- Three minutes of random play on random messages, with 84 changes of word, 33 refusals and 47
  reloads. No change touched the writing or the cheese, or moved a print, and every page came back.
- Eleven damaged or forged kept pages, each of which gave a fresh Lauds.
- A Matins commission in real time at eight keys a second, and again with the processor slowed
  fourfold. Both earned three stars.
- 2,560 simulated pages of Matins' two commissions, at two and eight keys a second, on new seeds.
  All earned three stars, and the fewest capitals were 29, for a goal of 28.

No other browser, real phone or screen reader was tried.
