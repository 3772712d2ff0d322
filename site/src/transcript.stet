// What the canvas shows, in words, for someone who uses a screen reader.
import ./game
import ./rules/grid { column_of, line_of, lines }
import ./rules/manuscript { Fate }

pub view Transcript() {
  <section class="sr-only" aria-label="Transcript">
    <ol id="lines">
      for line in 0..lines {
        words = game.page.written.filter(word => line_of(word.start) == line)
        if not words.is_empty() { <li>{words.map(word => word.text).join(" ")}</li> }
      }
    </ol>
    if not game.page.is_full() {
      <p id="draft">"Typing “{game.page.typed}” at {position(game.page.draft().start)}"</p>
    }
    if not game.whisper.is_empty() {
      <p id="whisper">"The mouse suggests: {game.whisper.map(word => word.text).join(" ")}"</p>
    }
    for fate in Fate.all {
      <ul id="prints-{fate.name}" aria-label="Prints that are {fate.name}">
        for print in game.page.prints_that_are(fate) key print.square {
          <li>"{print.name()} at {position(print.square)}"</li>
        }
      </ul>
    }
  </section>
}

fn position(square: Int) -> Text { "line {line_of(square) + 1}, square {column_of(square) + 1}" }
