// The growers who are waiting, whom the owner can put in another order or send home.
import icons { Icon }
import extra/sortable { Sortable }
import ../format { time_of_day }
import ../growers { Grower, closing_time }
import ../line { Turn }
import ../session
import ../wording
import ./colors

pub view LinePanel() {
  live waiting = session.today.line.waiting
  live turns = session.today.turns()

  <section class="panel line" aria-label="The line">
    <header>
      <h2>"The line"</h2>
      <p class="muted">"{@waiting.size} waiting"</p>
    </header>
    if session.today.stage != :idle and session.today.plant.batches.last() is some(batch) {
      <p class="at-press">
        <strong>"{batch.grower.name} is at the press"</strong>
        <small>{wording.apples_of(batch.grower)}</small>
      </p>
    }
    <div class="rows">
      <Sortable
        items={@waiting}
        id={grower => grower.id}
        name={grower => grower.name}
        label="Growers in line"
        on.move={session.move_grower(value.id, value.before)}
      >
        view row(grower) {
          if @turns.first_where(turn => turn.id == grower.id) is some(turn) {
            <Waiting grower={grower} turn={turn}/>
          }
        }
      </Sortable>
      if @waiting.is_empty() {
        <p class="nobody">
          if session.today.now >= closing_time {
            "The gate is shut."
          } else {
            "Nobody is waiting just now."
          }
        </p>
      }
    </div>
    if @waiting.size > 1 {
      <small class="muted">"Drag a grower to change their turn."</small>
    }
  </section>
}

view Waiting(grower: Grower, turn: Turn) {
  <div class="waiting" class.at-risk={turn.is_too_late}>
    <div class="who">
      <strong>
        <span class="dot" style.background-color="hsl({colors.hue(grower.id)} 48% 44%)"></span>
        {grower.name}
      </strong>
      <small>{wording.apples_of(grower)}</small>
      <small class="times number">
        if turn.is_too_late {
          "Likely to give up at {time_of_day(grower.leaves_at)}"
        } else {
          "Turn about {time_of_day(turn.at)}, leaves at {time_of_day(grower.leaves_at)}"
        }
      </small>
    </div>
    <button
      class="ghost icon small"
      aria-label="Send {grower.name} home"
      data-tip="Send home"
      on.click={session.open_prompt(:send_home(grower))}
    >
      <Icon name={icons.x}/>
    </button>
  </div>
}
