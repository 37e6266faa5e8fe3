// The dialog for choosing another day.
import widgets/dialog
import ../growers { Crowd, DayNumber, Plan }
import ../state/browser_copy
import ../state/session

pub view NewDay() {
  var crowd = session.contest.plan.crowd
  var number: DayNumber? = session.contest.plan.next().number

  fn begin() {
    day_number = @number else return
    session.begin_day(Plan { crowd: @crowd, number: day_number })
  }

  <dialog.Dialog class="stack" aria-label="A new day" on.close={session.close_prompt()}>
    <h2>"A new day"</h2>
    <form on.submit={begin()}>
      <label>
        "Crowd"
        <select value={edit @crowd}>
          for choice in Crowd.all {
            <option value={choice.name}>"{choice.label}, {choice.growers} growers"</option>
          }
        </select>
      </label>
      <label>
        "Day number"
        <input inputmode="numeric" aria-label="Day number" value={edit @number}/>
        <small>
          "From 1 to 9999. The same number always brings the same growers, and so does this page’s link."
        </small>
      </label>
      if session.has_been_played and not session.is_over {
        <p class="alert warning">"The day that you’re playing will be dropped."</p>
      }
      if browser_copy.is_other_day_kept {
        <p class="alert warning">"The kept day will be dropped."</p>
      }
      <footer>
        <button type="button" on.click={session.close_prompt()}>"Cancel"</button>
        <button class="primary" disabled={@number is none}>"Set up the press"</button>
      </footer>
    </form>
  </dialog.Dialog>
}
