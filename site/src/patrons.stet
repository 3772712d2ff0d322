// Choosing a commission.
import widgets/dialog
import ./book { Rating }
import ./game
import ./records
import ./rules/commissions { Commission }
import ./rules/desks { Desk }
import ./rules/folios { Folio }
import ./rules/message { Message }

// These outlast the dialog, so a message isn't lost by answering "Keep writing".
var own_text = ""
var own_folio = Folio.lauds

pub view CommissionsButton() {
  var is_open = false

  action close(chosen: Desk?) {
    skip if running

    @is_open = false
    if chosen is some(fresh) {
      await book.turn_to(fresh)
    } else {
      await next_draw()
      game.focus_desk()
    }
  }

  <button
    class="plain commissions"
    aria-current={game.job is not :plain(_)}
    on.click={@is_open = true}
  >
    "Commissions"
  </button>
  if @is_open {
    <dialog.Dialog aria-label="List of commissions" on.close={close(none)}>
      <h2 tabindex="-1" autofocus>"Choose a commission"</h2>
      <p>"Each line of the page owes one word of the message."</p>
      <ul>
        for offer in Commission.all {
          <li><Offer offer={offer} on.choose={close(Desk.offered(offer))}/></li>
        }
      </ul>
      <OwnMessage on.choose={close(value)}/>
      <button on.click={close(none)}>"Back to the page"</button>
    </dialog.Dialog>
  }
}

view Offer(offer: Commission, on.choose) {
  <button
    class="plain offer"
    aria-label={offer.text}
    aria-describedby="about-{offer.name}"
    on.click={on.choose()}
  >
    <i>{offer.text}</i>
    <span id="about-{offer.name}">
      {offer.folio.title}" "<Rating stars={records.best(:offered(offer)).stars}/>
    </span>
  </button>
}

view OwnMessage(on.choose: Desk) {
  var refusal = ""

  fn submit() {
    message = Message.parse(@own_text) catch flaw {
      @refusal = flaw.remark()
      Window.focus("own-text")
      Window.scroll_into_view("refusal")
      return
    }

    on.choose(Desk.own(@own_folio, message))
  }

  <form on.submit={submit()}>
    <label class="own-text">
      "Or write your own, in seven words"
      <input
        id="own-text"
        autocomplete="off"
        aria-invalid={@refusal != ""}
        aria-describedby="refusal"
        value={edit @own_text}
      />
    </label>
    <p id="refusal" role="alert">{@refusal}</p>
    <select aria-label="Its folio" value={edit @own_folio}>
      for folio in Folio.all {
        <option value={folio.name}>{folio.title}</option>
      }
    </select>
    <button class="primary">"Write my message"</button>
  </form>
}
