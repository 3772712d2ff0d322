// Choosing a commission.
import widgets/dialog
import ./book { Rating }
import ./game
import ./records
import ./rules/commissions { Commission }
import ./rules/jobs { Job }

pub view CommissionsButton() {
  var is_open = false

  action close(chosen: Job?) {
    skip if running

    @is_open = false
    if chosen is some(job) {
      await book.turn_to(job)
    } else {
      await next_draw()
      game.focus_desk()
    }
  }

  <button
    class="plain commissions"
    aria-current={game.job is not :plain(_)}
    on.click={@is_open = true}
  >
    "Commissions"
  </button>
  if @is_open {
    <dialog.Dialog aria-label="List of commissions" on.close={close(none)}>
      <h2 tabindex="-1" autofocus>"Choose a commission"</h2>
      <p>"Each line of the page owes one word of the message."</p>
      <ul>
        for offer in Commission.all {
          <li><Offer offer={offer} on.choose={close(:offered(offer))}/></li>
        }
      </ul>
      <button on.click={close(none)}>"Back to the page"</button>
    </dialog.Dialog>
  }
}

view Offer(offer: Commission, on.choose) {
  <button
    class="plain offer"
    aria-label={offer.text}
    aria-describedby="about-{offer.name}"
    on.click={on.choose()}
  >
    <i>{offer.text}</i>
    <span id="about-{offer.name}">
      {offer.folio.title}" "<Rating stars={records.best(:offered(offer)).stars}/>
    </span>
  </button>
}
