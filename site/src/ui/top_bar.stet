// The page's title, the time of day, and the controls for the clock.
import icons { Icon }
import ../format
import ../state/browser_copy
import ../state/clock
import ../state/session
import ../settings { Speed }
import ../wording

pub view TopBar() {
  live plan = session.contest.plan

  <header class="top-bar">
    <hgroup>
      <h1>"A Day at the Press"</h1>
      <p>"{@plan.crowd.label}, day {@plan.number}"</p>
    </hgroup>
    <p class="keeping" role="status">
      if session.notice is some(notice) {
        <span class={if notice == :brought_back { "badge success" } else { "badge warning" }}>
          {wording.about_keeping(notice)}
        </span>
      }
      if browser_copy.is_other_day_kept {
        <span class="badge warning">{wording.about_other_day}</span>
      }
    </p>
    <div class="row">
      <p class="clock number">{format.time_of_day(session.today.now)}</p>
      <PlayButton/>
      <div class="segmented" role="group" aria-label="Speed">
        for speed in Speed.all {
          <button aria-pressed={speed == session.speed} on.click={session.set_speed(speed)}>
            {speed.label}
          </button>
        }
      </div>
      <UndoButton/>
      <button class="ghost" disabled={session.is_over} on.click={session.open_prompt(:finish)}>
        <Icon name={icons.skip_forward}/><span class="words">"Skip to closing"</span>
      </button>
      <button class="ghost" on.click={session.open_prompt(:new_day)}>
        <Icon name={icons.sunrise}/><span class="words">"New day"</span>
      </button>
      <button
        class="ghost icon"
        aria-label="How it works"
        data-tip="How it works"
        data-tip-keys="?"
        on.click={session.open_prompt(:help)}
      >
        <Icon name={icons.circle_question_mark}/>
      </button>
    </div>
  </header>
}

view PlayButton() {
  <button
    class="play"
    class.primary={clock.is_paused and not session.is_over}
    disabled={session.is_over}
    on.click={clock.toggle()}
  >
    <Icon name={if clock.is_paused { icons.play } else { icons.pause }}/>
    <span>
      if session.is_over {
        "Closed"
      } else if not clock.is_paused {
        "Pause"
      } else if clock.is_yet_to_start {
        "Start"
      } else {
        "Resume"
      }
    </span>
  </button>
}

view UndoButton() {
  live label = session.decision_to_undo.map(decision => wording.undo_label(decision, session.today))

  // There's no redo, so holding Enter down mustn't take back more than one decision.
  <button
    class="ghost undo"
    aria-label={@label}
    data-tip={@label}
    data-tip-keys="U"
    disabled={@label is none}
    on.click={session.undo()}
    on.keydown.enter={if event.repeat { event.prevent_default() }}
  >
    <Icon name={icons.undo_2}/><span class="words">"Undo"</span>
  </button>
}
