// The words that could go next, by length. A click writes one.
import ./game
import ./rules/grid { Word }
import ./rules/suggestions

pub view WordList() {
  live shelves = suggestions.shelves(game.page)
  live total = @shelves.sum(shelf => shelf.total)
  live shown = @shelves.sum(shelf => shelf.words.size)
  live emptied_by = if @shelves.is_empty() { suggestions.emptied_by(game.page) } else { none }

  <section class="word-list" aria-label="Word list">
    <h2>
      if game.page.typed.is_empty() { "Words that fit" } else { "Words from “{game.page.typed}”" }
      if @shown < @total { <small>"{@shown} of {@total.with_commas()}"</small> }
    </h2>
    for shelf in @shelves {
      <div class="shelf" role="group" aria-label={shelf.length.with_noun("letter", "letters")}>
        <span aria-hidden="true">"{shelf.length}"</span>
        for word in shelf.words key word.text { <Choice word={word}/> }
      </div>
    }
    if @emptied_by is some(owed) {
      <p>"No word is offered, since “{owed}” needs the room on this line."</p>
    }
    if game.page.typed.is_empty() {
      <p>"Type a first letter to see words that run through a print."</p>
    } else if @shelves.is_empty() and @emptied_by is none {
      <p>
        "None of the listed words fits here without a blot. Try another beginning, or a new line."
      </p>
    }
  </section>
}

view Choice(word: Word) {
  <button
    class="plain"
    aria-label={word.text}
    // The list changes after each word, so the second half of a double click would write another.
    on.click={
      if event.click_count <= 1 { game.play(:whole_word(word.text)) } else { game.focus_desk() }
    }
  >
    for i, letter in word.text.bytes key i {
      if game.page.prints.any(print => print.square == word.start + i) {
        <b>"{Char(letter)}"</b>
      } else {
        "{Char(letter)}"
      }
    }
  </button>
}
