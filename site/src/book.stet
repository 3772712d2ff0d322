// Choosing a folio, and what's shown when one is finished.
import icons { Icon }
import widgets/dialog
import ./easel
import ./game
import ./records
import ./rules/folios { Folio }
import ./rules/score { Stars }

// The browser keeps only one page, so a half-written one isn't replaced without asking.
live is_half_written = not game.page.written.is_empty() and not game.page.is_full()

pub view Contents() {
  <nav aria-label="Folios">
    for folio in Folio.all {
      <button
        class="plain"
        aria-label={folio.title}
        aria-describedby="stars-{folio.name}"
        aria-current={folio == game.folio}
        title={folio.mood}
        on.click={await turn_to(folio)}
      >
        {folio.title}
        <span id="stars-{folio.name}"><Rating stars={records.best(folio).stars}/></span>
      </button>
    }
  </nav>
}

fn turn_to(folio: Folio) {
  if not @is_half_written or await confirm_leaving() { game.open(folio) }
  await next_draw()
  game.focus_desk()
}

fn confirm_leaving() -> Bool {
  await dialog.confirm(
    "Start a fresh page?",
    detail: "What you have written on this one will be lost.",
    accept: "Start afresh",
    decline: "Keep writing",
  )
}

view Rating(stars: Stars) {
  <span class="rating" role="img" aria-label="{stars} of 3 stars">
    "{"★".repeat(stars)}{"☆".repeat(3 - stars)}"
  </span>
}

table verdict(stars: Stars) -> Str {
  3    => "“Flawless. And to think they told me you kept a cat.”"
  2    => "“A handsome page. I shall hold my thumb over the blots.”"
  1    => "“There is promise here. There is also fur.”"
  else => "“Which of you was holding the quill?”"
}

pub view Colophon() {
  live stars = game.tally.stars(game.folio.goal)

  <section class="colophon" aria-label="The finished page">
    <h2>"The abbot inspects your page"</h2>
    <Rating stars={@stars}/>
    <p class="verdict">{verdict(@stars)}</p>
    <p>
      "Gild {game.folio.goal / 2} for one star, {game.folio.goal} for two, and leave no blots for three."
    </p>
    <p id="best">
      "Your best at {game.folio.title} is {records.best(game.folio).points.with_noun("point", "points")}."
    </p>
    if game.folio.next() is some(next) {
      <button class="primary" on.click={await turn_to(next)}>"On to {next.title}"</button>
    }
    <button on.click={await turn_to(game.folio)}>
      <Icon name={icons.feather}/>"Write it again"
    </button>
    <button on.click={await easel.save_picture()}>
      <Icon name={icons.download}/>"Save a picture"
    </button>
  </section>
}
