import widgets/dialog
import widgets/tooltips
import ./chart { Chart }
import ./controls { MoveSpare, Seeds, SetBale }
import ./docket { Docket }
import ./ending { Ending }
import ./game
import ./gauge { Figures, Gauge }
import ./help { Help }
import ./keys
import ./menu { Menu }
import ./stage { Stage }

view Page() {
  <main class="light" on.keydown={keys.press(event)}>
    <header class="slip">
      <h1>"The Harvest Tower"</h1>
      <p class="motto">
        "Stack bales up to the lamp. Your only counterweight is the grain growing overhead."
      </p>
      if game.finish is none { <Docket/> }
    </header>
    <Menu/>
    <Stage/>
    if game.finish is some(finish) { <Ending finish={finish}/> } else { <Workbench/> }
    <Help/>
    <Chart/>
    <dialog.ConfirmDialog/>
    <tooltips.Tooltips/>
  </main>
}

view Workbench() {
  <p class="note" class.alarm={game.station.is_overstrained()} role="status">{game.note}</p>
  <section class="tools slip" aria-label="Tools">
    <Seeds/>
    <SetBale/>
    <MoveSpare/>
  </section>
  <section class="readings slip" aria-label="Balance">
    <Gauge/>
    <Figures/>
  </section>
}
