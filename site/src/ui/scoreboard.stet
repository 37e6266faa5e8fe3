// What the owner's choices have come to, beside the same day with the console left alone.
import ../contest { outcome }
import ../format { duration, liters, signed_liters }
import ../state/session
import ../wording

pub view Scoreboard() {
  live ours = outcome(session.today)
  live theirs = outcome(session.contest.console.day)
  live difference = session.contest.difference()
  live past_advice = session.today.past_advice_today

  <section class="panel scoreboard" aria-label="Score">
    <h2>"You and the console"</h2>
    <p class="muted">"The same day also runs out of sight, with the console left alone."</p>
    <dl class="number">
      <div class="gained">
        <dt>"Liters gained"</dt>
        <dd
          class="score"
          class.better={@difference.juice >= 100}
          class.worse={@difference.juice <= -100}
        >
          {signed_liters(@difference.juice)}
        </dd>
        <dd>"{liters(@ours.juice)} against its {liters(@theirs.juice)}"</dd>
      </div>
      <div class="sent-home">
        <dt>"Growers sent home"</dt>
        <dd
          class="score"
          class.better={@difference.sent_home < 0}
          class.worse={@difference.sent_home > 0}
        >
          "{@ours.sent_home}"
        </dd>
        <dd>{wording.sent_home_compared(@difference.sent_home)}</dd>
      </div>
      <div class="past_advice">
        <dt>"Squeezed past the advice"</dt>
        <dd class="score">{liters(@past_advice.juice)}</dd>
        <dd>"in {duration(@past_advice.ticks)} of the press’s time"</dd>
      </div>
    </dl>
  </section>
}
