// Choosing a folio, and what's shown when one is finished.
import icons { Icon }
import widgets/dialog
import ./easel
import ./game
import ./records
import ./rules/desks { Desk }
import ./rules/folios { Folio }
import ./rules/score { Stars }

// The browser keeps only one page, so a half-written one isn't replaced without asking.
live is_half_written = not game.page.written.is_empty() and not game.page.is_full()

pub view Contents() {
  <nav aria-label="Folios">
    for folio in Folio.all {
      <button
        class="plain"
        aria-label={folio.title}
        aria-describedby="stars-{folio.name}"
        aria-current={game.job == :plain(folio)}
        title={folio.mood}
        on.click={await turn_to(Desk.plain(folio))}
      >
        {folio.title}
        <span id="stars-{folio.name}"><Rating stars={records.best(:plain(folio)).stars}/></span>
      </button>
    }
  </nav>
}

pub fn turn_to(fresh: Desk) {
  if not @is_half_written or await confirm_leaving() { game.open(fresh) }
  await next_draw()
  game.focus_desk()
}

fn confirm_leaving() -> Bool {
  await dialog.confirm(
    "Start a fresh page?",
    detail: "What you have written on this one will be lost.",
    accept: "Start afresh",
    decline: "Keep writing",
  )
}

pub view Rating(stars: Stars) {
  <span class="rating" role="img" aria-label="{stars} of 3 stars">
    "{"★".repeat(stars)}{"☆".repeat(3 - stars)}"
  </span>
}

// A clean page only stops at two stars if its message is unfinished.
table verdict(stars: Stars, is_clean: Bool) -> Str {
  3 | _     => "“Flawless. And to think they told me you kept a cat.”"
  2 | true  => "“A spotless page. If only it said all that was asked.”"
  2 | false => "“A handsome page. I shall hold my thumb over the blots.”"
  1 | _     => "“There is promise here. There is also fur.”"
  _ | _     => "“Which of you was holding the quill?”"
}

pub view Colophon() {
  live stars = game.tally.stars(game.folio.goal)
  live third_star = if game.job is :plain(_) {
    "leave no blots"
  } else {
    "deliver all seven words with no blots"
  }

  live best = records.best(game.job).points.with_noun("point", "points")

  <section class="colophon" aria-label="The finished page">
    <h2>"The abbot inspects your page"</h2>
    <Rating stars={@stars}/>
    <p class="verdict">{verdict(@stars, game.tally.blots == 0)}</p>
    <p>
      "Gild {game.folio.goal / 2} for one star, {game.folio.goal} for two, and {@third_star} for three."
    </p>
    <p id="best">
      match game.job {
        :plain(folio) => "Your best at {folio.title} is {@best}."
        :offered(_) => "Your best on this commission is {@best}."
        :own(_) => "No best result is kept for a message of your own."
      }
    </p>
    if game.folio.next() is some(next) {
      <button class="primary" on.click={await turn_to(Desk.plain(next))}>
        "On to {next.title}"
      </button>
    }
    <button on.click={await turn_to(game.on_desk().afresh())}>
      <Icon name={icons.feather}/>"Write it again"
    </button>
    <button on.click={await easel.save_picture()}>
      <Icon name={icons.download}/>"Save a picture"
    </button>
  </section>
}
