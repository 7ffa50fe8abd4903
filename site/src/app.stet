import ./controls { Seeds, SetBale }
import ./game
import ./gauge { Figures, Gauge }
import ./stage { Stage }

view Page() {
  <main class="light">
    <header class="slip">
      <h1>"The Harvest Tower"</h1>
      <p class="motto">
        "Stack bales up to the lamp. Your only counterweight is the grain growing overhead."
      </p>
    </header>
    <Stage/>
    <p class="note" role="status">{game.notice else ""}</p>
    <section class="tools slip" aria-label="Tools">
      <Seeds/>
      <SetBale/>
    </section>
    <section class="readings slip" aria-label="Balance">
      <Gauge/>
      <Figures/>
    </section>
  </main>
}
