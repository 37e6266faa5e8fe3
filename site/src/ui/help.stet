// The dialog that explains the press and the console.
import widgets/dialog
import widgets/shortcuts
import ../keys
import ../state/session

pub view Help() {
  <dialog.Dialog class="stack help" aria-label="How it works" on.close={session.close_prompt()}>
    <h2 tabindex="-1" autofocus>"How it works"</h2>
    <div class="topics">
      <Topic title="The press">
        "A load is 120 kg of one grower’s apples. Changing loads takes five minutes, so emptying too soon wastes time as well as juice. Soft fruit holds the most, and gives it up slowest."
      </Topic>
      <Topic title="The console">
        "It can’t see inside the apples. It fits a curve to the flow that it has measured, and says to empty when that falls under the bar. The bar rises with the line, and when the pasteurizer would run dry."
      </Topic>
      <Topic title="The pasteurizer">
        "Its burner goes out when it has no juice, and it cools. Juice that leaves it under 72 °C goes back to its grower’s own tank, and around again, until the heater has caught up."
      </Topic>
      <Topic title="Can you beat it?">
        "Growers only wait so long, and nobody without a booking starts after 15:00. The console serves them strictly in order, but you can move up someone who’s about to leave, or whose apples are juicier."
      </Topic>
      <Topic title="Booking a time">
        "Come back gives a grower in line a time at least 30 minutes from now, and holds 15 minutes for each load. Each time names whom it would put at risk. A booking is a promise, so it can’t be changed or dropped."
      </Topic>
      <Topic title="When they come back">
        "They go ahead of everyone but earlier bookings, and wait as long as it takes, even past 15:00. Keeping them waiting raises the bar. The press is never held for them while they’re away."
      </Topic>
      <Topic title="Undoing a slip">
        "Undo takes back your last Empty now, 2 min longer, drag, sending home or Skip to closing, even after closing time. The day goes back to just before it, with the clock stopped. Press it again for the one before. There’s no redo."
      </Topic>
      <Topic title="What can’t be undone">
        "What the console or a grower did on their own isn’t your decision. A booking is a promise, so once you’ve made one, neither it nor any decision before it can be taken back."
      </Topic>
    </div>
    <shortcuts.Sheet commands={keys.commands}/>
    <footer class="row">
      <button class="primary end" on.click={session.close_prompt()}>"Back to the press"</button>
    </footer>
  </dialog.Dialog>
}

view Topic(title: Str, children: view()) {
  <div>
    <h3>{title}</h3>
    <p class="muted">children()</p>
  </div>
}
