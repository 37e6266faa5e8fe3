// The growers who are waiting, whom the owner can put in another order, book or send home.
import icons { Icon }
import extra/sortable { Sortable }
import ../bookings { Booking }
import ../format { time_of_day }
import ../growers { Grower, closing_time }
import ../line { Turn }
import ../state/session
import ../wording
import ./colors

pub view LinePanel() {
  live waiting = session.today.line.waiting
  live back = session.today.line.back(session.today.now)
  live away = session.today.line.away(session.today.now)
  live turns = session.today.turns()

  <section class="panel line" aria-label="The line">
    <header>
      <h2>"The line"</h2>
      <p class="muted">{wording.line_heading(@back.size + @waiting.size, @turns)}</p>
    </header>
    if session.today.stage != :idle and session.today.plant.batches.last() is some(batch) {
      <p class="at-press">
        <strong>"{batch.grower.name} is at the press"</strong>
        <small>{wording.apples_of(batch.grower)}</small>
      </p>
    }
    <div class="rows">
      // These are outside the list that can be dragged, so a drop on them lands at its head.
      if not @back.is_empty() {
        <ul class="back" aria-label="Booked growers in line">
          for booking in @back key booking.grower.id { <Back booking={booking}/> }
        </ul>
      }
      <Sortable
        items={@waiting}
        id={grower => grower.id}
        name={grower => grower.name}
        label="Growers in line"
        on.move={session.move_grower(value.id, value.before)}
      >
        view row(grower) {
          if @turns.first_where(turn => turn.id == grower.id) is some(turn) {
            <Waiting grower={grower} turn={turn}/>
          }
        }
      </Sortable>
      if @back.is_empty() and @waiting.is_empty() {
        <p class="nobody">
          if session.today.now >= closing_time {
            "The gate is shut."
          } else {
            "Nobody is waiting just now."
          }
        </p>
      }
    </div>
    if @waiting.size > 1 {
      <small class="muted">"Drag a grower to change their turn."</small>
    }
    if not @away.is_empty() { <Away bookings={@away}/> }
  </section>
}

view Waiting(grower: Grower, turn: Turn) {
  <div class="waiting" class.at-risk={turn.is_too_late}>
    <div class="who">
      <Name grower={grower}/>
      <small>{wording.apples_of(grower)}</small>
      <small class="times number">
        if turn.is_too_late {
          "Likely to give up at {time_of_day(grower.leaves_at)}"
        } else {
          "Turn about {time_of_day(turn.at)}, leaves at {time_of_day(grower.leaves_at)}"
        }
      </small>
    </div>
    <button
      class="small book"
      aria-label="Come back, {grower.name}"
      on.click={session.open_prompt(:come_back(grower))}
    >
      "Come back"
    </button>
    <button
      class="ghost icon small"
      aria-label="Send {grower.name} home"
      data-tip="Send home"
      on.click={session.open_prompt(:send_home(grower))}
    >
      <Icon name={icons.x}/>
    </button>
  </div>
}

view Back(booking: Booking) {
  <li class="waiting booked">
    <div class="who">
      <Name grower={booking.grower}/>
      <small>{wording.apples_of(booking.grower)}</small>
      <small class="times number">"Promised for {time_of_day(booking.at)}"</small>
    </div>
  </li>
}

view Away(bookings: [Booking]) {
  <section class="away" aria-label="Away">
    <h3>"Away"</h3>
    <ul tabindex="0">
      for booking in bookings key booking.grower.id {
        <li id="away-{booking.grower.id}" tabindex="-1">
          <Name grower={booking.grower}/>
          <small class="number">
            "{booking.grower.loads.size.with_noun("load", "loads")}, back at {time_of_day(booking.at)}"
          </small>
        </li>
      }
    </ul>
  </section>
}

view Name(grower: Grower) {
  <strong>
    <span class="dot" style.background-color="{colors.of_grower(grower.id).plain}"></span>
    {grower.name}
  </strong>
}
