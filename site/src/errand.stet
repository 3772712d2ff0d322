// A commission's message, how each of its words stands, and changing one.
import widgets/dialog
import ./game
import ./rules/delivery
import ./rules/grid { line_of }
import ./rules/message { Flaw }
import ./rules/rewording { Objection }

// The line whose word is being changed.
var chosen: Int? = none

pub view Errand() {
  message = game.page.message else return

  <ol class="errand" aria-label="The message for {game.folio.title}, a word to a line">
    for line, word in message.words key line {
      standing = delivery.standing(game.page, line) else continue
      <li class="is-{standing.name}" class.is-current={line == line_of(game.page.quill)}>
        if game.job is :own(_) and standing == :owed {
          <button
            class="plain"
            aria-label="Change “{word}”, owed on line {line + 1}"
            title="Change this word"
            on.click={@chosen = line}
          >
            <i>{word}</i>" "<small>{standing.name}</small>
          </button>
        } else {
          <i>{word}</i>" "<small>{standing.name}</small>
        }
      </li>
    }
  </ol>
}

action close() {
  skip if running

  @chosen = none
  await next_draw()
  game.focus_desk()
  game.scroll_to_page()
}

pub view RewordDialog() {
  if @chosen is some(line) and delivery.word_for(game.page, line) is some(word) {
    <dialog.Dialog aria-label="Change a word" on.close={close()}>
      <NewWord line={line} word={word}/>
    </dialog.Dialog>
  }
}

view NewWord(line: Int, word: Str) {
  var typed = ""
  var refusal = ""

  fn submit() {
    game.reword(line, @typed) catch reason {
      @refusal = match reason {
        Flaw(flaw) => flaw.remark()
        Objection(objection) => objection.remark
      }

      Window.focus("new-word")
      return
    }

    close()
  }

  <form on.submit={submit()}>
    <label>
      "Change “{word}” on line {line + 1} to"
      <input
        id="new-word"
        autofocus
        autocomplete="off"
        autocapitalize="none"
        aria-invalid={@refusal != ""}
        aria-describedby="objection"
        value={edit @typed}
      />
    </label>
    <p id="objection" role="alert">{@refusal}</p>
    <footer>
      <button type="button" on.click={close()}>"Leave it"</button>
      <button class="primary">"Change the word"</button>
    </footer>
  </form>
}
