// A Day at the Press. The rules are in this folder, the state in state/ and the views in ui/.
import widgets/tooltips { Tooltips }
import ./apples { Load }
import ./batch { Batch }
import ./day { Day }
import ./keys
import ./plant { Plant }
import ./state/address
import ./state/clock
import ./state/session
import ./ui/console { PressConsole }
import ./ui/ledger { Ledger }
import ./ui/line_panel { LinePanel }
import ./ui/prompts { Prompts }
import ./ui/report { Report }
import ./ui/scene { Scene }
import ./ui/scoreboard { Scoreboard }
import ./ui/timeline { Timeline }
import ./ui/top_bar { TopBar }

// The pasteurizer is the only way to a bag, and the press is the only thing that sees into a load.
claim never uses Batch.pass_heater except [Plant.pasteurize]
claim never uses Load.drip except [Batch.squeeze]

// Nobody reaches the press but from the head of the line.
claim never uses Plant.admit except [Day.step, Day.new]

view Page() {
  <div
    key={address.times_reopened}
    class="page"
    class.stopped={not clock.is_running}
    on.keydown={keys.press(event)}
  >
    <TopBar/>
    <main>
      <Scene/>
      <div class="desk">
        if session.is_over {
          <Report/>
        } else {
          <PressConsole/>
          <LinePanel/>
        }
        <Scoreboard/>
      </div>
      <Timeline/>
      <Ledger/>
    </main>
    <Prompts/>
    <Tooltips/>
  </div>
}
