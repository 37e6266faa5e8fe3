// The page's dialogs. The clock waits while one is open.
import widgets/dialog
import ../state/session
import ../wording
import ./come_back { ComeBack }
import ./help { Help }
import ./new_day { NewDay }

pub view Prompts() {
  if session.prompt is some(prompt) {
    match prompt {
      :send_home(grower) => <Question
        title="Send {grower.name} home?"
        decline="Let them wait"
        accept="Send home"
        on.accept={session.send_home(grower.id)}
      >
        "Their {wording.apples_of(grower)} won’t be pressed today."
      </Question>
      :come_back(grower) => <ComeBack grower={grower}/>
      :finish => <Question
        title="Skip to closing?"
        decline="Keep playing"
        accept="Finish the day"
        on.accept={session.finish_day()}
      >
        "The console will run the rest of the day for you."
      </Question>
      :new_day => <NewDay/>
      :help => <Help/>
    }
  }
}

view Question(title: Str, decline: Str, accept: Str, children: view(), on.accept) {
  <dialog.Dialog class="stack" aria-label={title} on.close={session.close_prompt()}>
    <h2>{title}</h2>
    <p>children()</p>
    <footer class="row">
      <button class="end" on.click={session.close_prompt()}>{decline}</button>
      <button class="primary" on.click={on.accept()}>{accept}</button>
    </footer>
  </dialog.Dialog>
}
