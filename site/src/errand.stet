// A commission's message, and how each of its words stands.
import ./game
import ./rules/delivery
import ./rules/grid { line_of }

pub view Errand() {
  message = game.page.message else return

  <ol class="errand" aria-label="The message for {game.folio.title}, a word to a line">
    for line, word in message.words key line {
      standing = delivery.standing(game.page, line) else continue
      <li class="is-{standing.name}" class.is-current={line == line_of(game.page.quill)}>
        <i>{word}</i>" "<small>{standing.name}</small>
      </li>
    }
  </ol>
}
