// A picture of the whole press, from the line of growers to the stack of bags.
import ../state/session
import ./landscape { Landscape }
import ./people { People }
import ./trailer { Trailer }

pub view Scene() {
  <section class="scene" aria-label="The press">
    <svg
      viewBox="0 0 1200 250"
      role="img"
      aria-label="Growers lined up at a cider press on a trailer"
    >
      <Landscape now={session.today.now}/>
      <Trailer day={session.today}/>
      <People day={session.today}/>
    </svg>
  </section>
}
