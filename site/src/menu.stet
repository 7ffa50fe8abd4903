// The card that chooses a ring, and shows its clock.
import icons { Icon }
import router
import widgets/dialog
import ./chart
import ./game
import ./help
import ./rules/logbook { RingNumber, ring_after }
import ./sound
import ./words

pub view Menu() {
  <nav class="slip" aria-label="Game">
    <div class="rings">
      <button
        class="ghost icon"
        aria-label="Previous ring"
        disabled={game.ring == 1}
        on.click={leave_for(game.ring - 1)}
      >
        <Icon name={icons.chevron_left}/>
      </button>
      <p>
        <button
          id="ring-name"
          class="plain"
          aria-haspopup="dialog"
          data-tip="Chart of the rings"
          on.click={chart.show(true)}
        >
          "Ring {game.ring}"
        </button>
        <small role="timer">
          {words.time(game.finish?.time else game.station.clock)}
          if game.best_time is some(best) { ", " <span>"best {words.time(best)}"</span> }
        </small>
      </p>
      <button class="ghost icon" aria-label="Next ring" on.click={leave_for(ring_after(game.ring))}>
        <Icon name={icons.chevron_right}/>
      </button>
    </div>
    <div class="aids">
      <button class="ghost" disabled={game.finish is not none} on.click={game.ask_for_hint()}>
        "Hint"
      </button>
      <button
        class="ghost icon"
        aria-label="Start over"
        data-tip="Start over"
        on.click={leave_for(game.ring)}
      >
        <Icon name={icons.rotate_ccw}/>
      </button>
      <button
        class="ghost icon"
        aria-label="How to play"
        data-tip="How to play"
        on.click={help.show(true)}
      >
        <Icon name={icons.book_open}/>
      </button>
      <button
        class="ghost icon"
        aria-label="Mute"
        data-tip="Mute"
        aria-pressed={sound.is_muted}
        on.click={sound.toggle()}
      >
        <Icon name={if sound.is_muted { icons.volume_x } else { icons.volume_2 }}/>
      </button>
    </div>
  </nav>
}

const leaving_question = "Leave this tower unfinished?"

task ask_before_leaving_the_page {
  run while game.has_work_to_lose

  await router.ask_before_leaving(leaving_question)
}

pub action leave_for(ring: RingNumber) {
  skip if running

  if game.has_work_to_lose {
    game.set_paused(true)
    is_sure = await dialog.confirm(leaving_question, accept: "Leave it", decline: "Keep building")
    game.set_paused(false)
    if not is_sure { return }
  }

  game.start(ring)
}
