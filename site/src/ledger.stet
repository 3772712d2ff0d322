// The running score.
import ./game

pub view Ledger() {
  <dl class="ledger">
    <div><dt>"Points"</dt><dd>{game.tally.points.with_commas()}</dd></div>
    <div><dt>"Gilded"</dt><dd>"{game.tally.gilded}"<small>" of {game.folio.goal}"</small></dd></div>
    <div><dt>"Blots"</dt><dd>"{game.tally.blots}"</dd></div>
  </dl>
}
