// The dialog for giving a grower a time to come back.
import widgets/dialog
import ../format { time_of_day }
import ../growers { Grower }
import ../offers { Offer, suggestion }
import ../state/session
import ../wording

pub view ComeBack(grower: Grower) {
  live offers = session.today.offers(grower.id)
  live title = "When should {grower.name} come back?"

  <dialog.Dialog class="stack come-back" aria-label={@title} on.close={session.close_prompt()}>
    <h2>{@title}</h2>
    if suggestion(@offers) is some(suggested) {
      <Times key={grower.id} grower={grower} offers={@offers} suggested={suggested}/>
    } else {
      <p>
        "There’s no time for {grower.name}. A booking needs 30 minutes’ notice, and 15 free minutes for each load before 15:00."
      </p>
      <footer class="row">
        <button class="end" on.click={session.close_prompt()}>"Cancel"</button>
      </footer>
    }
  </dialog.Dialog>
}

view Times(grower: Grower, offers: [Offer], suggested: Offer) {
  var chosen = suggested.at

  fn book() {
    session.book(grower.id, @chosen)

    // The button that opened this dialog has gone with the grower.
    Window.focus("away-{grower.id}")
  }

  // Holding down the Enter that opened this dialog mustn't make a promise.
  <form on.submit={book()} on.keydown.enter={if event.repeat { event.prevent_default() }}>
    <p class="muted">
      "They have {wording.apples_of(grower)}. A booking is a promise, and can’t be changed or dropped."
    </p>
    <div class="offers" role="radiogroup" aria-label="Time to come back">
      for offer in offers {
        <label class="offer">
          <input
            type="radio"
            name="time"
            checked={offer.at == @chosen}
            autofocus={offer.at == suggested.at}
            on.change={@chosen = offer.at}
          />
          <strong class="number">{time_of_day(offer.at)}</strong>
          <span class="names {if offer.at_risk.is_empty() { "muted" } else { "danger" }}">
            {wording.put_at_risk(offer, session.today.line.waiting)}
          </span>
          if offer.at == suggested.at { <span class="badge success">"Suggested"</span> }
        </label>
      }
    </div>
    <footer>
      <button type="button" on.click={session.close_prompt()}>"Cancel"</button>
      <button class="primary">"Book for {time_of_day(@chosen)}"</button>
    </footer>
  </form>
}
