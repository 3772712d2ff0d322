// Keys on the screen. Where there's likely a real keyboard, the style sheet hides the letters.
import ./game

const rows: List<Text> = ["qwertyuiop", "asdfghjkl", "zxcvbnm"]

pub view Keyboard() {
  <div class="keyboard" role="group" aria-label="Keyboard">
    for row in rows {
      <div class="letters">
        for letter in row.bytes {
          <button aria-label="Letter {Char(letter)}" on.click={game.play(:letter(letter))}>
            "{Char(letter)}"
          </button>
        }
      </div>
    }
    <div class="commands">
      <button aria-label="Erase" on.click={game.play(:erase_letter)}>
        <kbd>"Backspace"</kbd>"Erase"
      </button>
      <button aria-label="Ink the word" on.click={game.play(:space)}>
        <kbd>"Space"</kbd>"Ink the word"
      </button>
      <button aria-label="End the line" on.click={game.play(:line_break)}>
        <kbd>"Enter"</kbd>"End the line"
      </button>
      // Beside a real keyboard, the style sheet shows the button that's under the score instead.
      <button class="ask" on.click={game.play(:ask_mouse)}>
        "Ask the mouse ({game.mouse.cheeses} left)"
      </button>
    </div>
  </div>
}
