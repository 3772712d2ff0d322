// The instructions.
import icons { Icon }
import widgets/dialog
import ./game
import ./rules/lexicon

pub view HelpButton() {
  var is_open = false

  action close() {
    skip if running

    @is_open = false
    await next_draw()
    game.focus_desk()
  }

  <button
    class="ghost icon"
    aria-label="How to play"
    title="How to play"
    on.click={@is_open = true}
  >
    <Icon name={icons.book_open}/>
  </button>
  if @is_open {
    <dialog.Dialog aria-label="Instructions" on.close={close()}>
      <Instructions/>
      <button class="primary" on.click={close()}>"Back to the page"</button>
    </dialog.Dialog>
  }
}

view Instructions() {
  // Otherwise the focus would go to the button at the end, and scroll a small window down to it.
  <h2 tabindex="-1" autofocus>"How to play"</h2>
  <p>"Your cat has stepped in the ink. Keep writing, and make every paw print look intended."</p>
  <ul>
    <li>
      <b>"Reach each print with its own letter, "</b>
      "and it blossoms into a gilded capital. A wrong letter, a space or a skipped square leaves a blot."
    </li>
    <li>
      <b>"Count your squares. "</b>
      "Every letter and space takes one. A word that’s too long for its line moves whole to the next."
    </li>
    <li>
      <b>"Use listed words. "</b>
      "There are {lexicon.words.size.with_commas()}, of up to {lexicon.longest_word} letters. "
      "They needn’t make sense together. Once a word is inked, it stays."
    </li>
    <li>
      <b>"The cat plays fair. "</b>
      "It only steps where the whole line can still be saved. If you dawdle, it helps more."
    </li>
    <li>
      <b>"A capital is worth 10, "</b>
      "or 30 for J, Q, X and Z. Two in one word count double, and three triple. "
      "A word that’s new to the page also earns a point a letter."
    </li>
    <li><b>"Stuck? "</b>"Press ? and the mouse will solve the line, for a piece of cheese."</li>
    <li>
      <b>"A commission has something to say. "</b>
      "Choose a message of seven words, or write your own, and each line owes one of them. "
      "Ink that word anywhere on its line, and it turns red and earns 20 more. "
      "Leave the line without it, and it’s missed. Three stars need all seven. "
      "The cat leaves room for the word, and the mouse includes it if it can. "
      "In a message of your own, choose any word that’s still owed to change it, at no cost."
    </li>
  </ul>
}

// This is shown beside a page until its first word is inked.
pub view Welcome() {
  <section class="welcome" aria-label="Welcome">
    <p>
      "The cat has stepped in the ink. Make it look intended! To meet a Q in the fourth square:"
    </p>
    <p class="example" role="img" aria-label="my queen">
      for i, letter in "my Queen".bytes key i {
        <span class.gilded={letter == 'Q'}>"{Char(letter)}"</span>
      }
    </p>
  </section>
}
