// The Cat Helps Write: a word game in which every paw print has to look intended.
import browser
import icons { Icon }
import widgets/dialog
import ./book { Colophon, Contents }
import ./drawer
import ./easel { Easel }
import ./errand { Errand, RewordDialog }
import ./game
import ./help { HelpButton, Welcome }
import ./keyboard { Keyboard }
import ./ledger { Ledger }
import ./patrons { CommissionsButton }
import ./rules/grid { Letter }
import ./rules/moves { Move }
import ./sound
import ./transcript { Transcript }
import ./word_list { WordList }

with sound.Speaker = sound.BrowserSpeaker {}

// Otherwise a reload leaves the screen where it was, even if a fresh page has had to be opened.
task open_at_the_top { window.history.scroll_restoration = :manual }

view Page() {
  <main id="desk" class="dark" tabindex="-1" autofocus on.keydown={press(event)}>
    <header>
      <h1>"The Cat Helps Write"</h1>
      <Contents/>
      <CommissionsButton/>
      <HelpButton/>
      <SoundButton/>
    </header>
    <div class="sheet">
      <Easel/>
      <Transcript/>
      <p id="remark" role="status">{game.remark}</p>
      if not game.page.is_full() { <Keyboard/> }
    </div>
    <aside>
      <Ledger/>
      <Errand/>
      if drawer.has_failed {
        <small role="alert">"This browser can’t keep your page."</small>
      }
      if game.page.is_full() {
        <Colophon/>
      } else {
        <button on.click={game.play(:ask_mouse)}>
          <Icon name={icons.rat}/>"Ask the mouse ({game.mouse.cheeses} left)"
        </button>
        <WordList/>
        if game.page.written.is_empty() { <Welcome/> }
      }
    </aside>
    <RewordDialog/>
    <dialog.ConfirmDialog/>
  </main>
}

view SoundButton() {
  <button
    class="ghost icon"
    aria-label="Sound"
    aria-pressed={sound.is_on}
    on.click={
      sound.toggle()
      game.focus_desk()
    }
  >
    <Icon name={if sound.is_on { icons.volume_2 } else { icons.volume_x }}/>
  </button>
}

fn press(event: KeyEvent) {
  if event.ctrl or event.meta or event.alt { return }
  move = move_for(event.key) else return

  // A button that has the focus keeps Space and Enter, until the player types something else.
  if move is :space | :line_break and not event.target_is_self { return }
  event.prevent_default()

  // A held key may be the one that pressed a button or left a dialog, and sent the focus here.
  if move is :space | :line_break | :erase_word and event.repeat { return }
  game.play(move)
}

fn move_for(key: Str) -> Move? {
  match key {
    " " => :space
    "Enter" => :line_break
    "Backspace" => :erase_letter
    "?" => :ask_mouse
    "Escape" => :erase_word
    else => if key.size == 1 { :letter(try Letter.of(key.lower_ascii()[0])) } else { none }
  }
}
