// The running score.
import ./game
import ./rules/delivery
import ./rules/grid { line_of }

pub view Ledger() {
  live line = line_of(game.page.quill)

  <dl class="ledger">
    <div><dt>"Points"</dt><dd>{game.tally.points.with_commas()}</dd></div>
    <div><dt>"Gilded"</dt><dd>"{game.tally.gilded}"<small>" of {game.folio.goal}"</small></dd></div>
    <div><dt>"Blots"</dt><dd>"{game.tally.blots}"</dd></div>
    // Beside a real keyboard the whole message is in view, so the style sheet hides this.
    if delivery.word_for(game.page, @line) is some(word) {
      <div class="due">
        <dt>
          if delivery.owed(game.page, @line) is none { "Delivered" } else { "Owed" }
        </dt>
        <dd>{word}</dd>
      </div>
    }
  </dl>
}
