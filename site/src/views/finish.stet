// The finish, which shows a run's footprints beside those of the best run before it.
import browser
import widgets/dialog
import widgets/shortcuts
import ../game
import ../input/keyboard
import ../input/pointer
import ../paint/camera { plan_extent }
import ../paint/colors
import ../paint/plan
import ../rules/gait { Gait }
import ../rules/records { Outcome, Walk }
import ../words
import ./stars { Stars }

// On a phone its buttons appear where the controls just were, so at first they take no press.
const settling_time = 500ms

// A press outside it does nothing, since that may be a late reach for the knob or the plug.
pub view Finish(outcome: Outcome) {
  var opened_at = Clock.monotonic()

  fn is_early(event: PointerEvent) -> Bool {
    not pointer.is_by_key(event.click_count)
      and pointer.went_down_before(@opened_at + settling_time)
  }

  <dialog.AlertDialog
    class="finish"
    aria-label="The finish"
    on.close={game.restart()}
    on.keydown={if shortcuts.keys_of(event) == keyboard.restart_keys { game.restart() }}
  >
    <p class="race">"{game.race.level.title} · {game.race.load.title}"</p>
    <Verdict outcome={outcome}/>
    <div class="walks">
      <WalkCard title="This run" walk={outcome.walk}/>
      if outcome.earlier is some(earlier) {
        <WalkCard title="Best earlier run" walk={earlier}/>
      } else {
        <p class="nothing">"Your best earlier run goes here, once there is one."</p>
      }
    </div>
    <ul class="legend" aria-label="The colors of the footprints">
      for gait in Gait.all {
        <li><i style.background-color={colors.of_gait(gait)}></i>{words.gait_name(gait)}</li>
      }
    </ul>
    // An early press mustn't give a button the focus either, or a late Space would press it.
    <footer on.mousedown={if is_early(event) { event.prevent_default() }}>
      <button on.click={if not is_early(event) { game.restart() }}>
        "Run it again"
      </button>
      if game.race.next() is some(next) {
        title = if next.load == game.race.load { next.level.title } else { next.load.title }
        <button class="primary" on.click={if not is_early(event) { game.open(next) }}>
          "On to {title}"
        </button>
      }
    </footer>
  </dialog.AlertDialog>
}

// This takes the focus, so that a late press of Space for the plug doesn't land on a button.
view Verdict(outcome: Outcome) {
  <header tabindex="-1" autofocus>
    time_ms = outcome.walk.time_ms
    if outcome.has_arrived {
      <Stars count={game.race.stars(time_ms)}/>
      <h2>{words.verdict(time_ms, outcome.earlier?.time_ms)}</h2>
      <p>{words.next_goal(game.race, time_ms, outcome.earlier?.time_ms)}</p>
    } else {
      <h2>"The coins ran out"</h2>
      <p>"They last five minutes, so this run doesn't count."</p>
    }
  </header>
}

view WalkCard(title: Str, walk: Walk) {
  live extent = plan_extent(game.run.course.room.size)

  <figure>
    <figcaption>"{title} " <b>{words.clock(walk.time_ms)}</b></figcaption>
    <canvas
      role="img"
      aria-label="{title}: footprints"
      style.aspect-ratio={@extent.x / @extent.y}
      on.mount={
        loop {
          plan.paint(element, game.run.course, walk.trail)
          await Window.wait_for(["resize"])
        }
      }
    ></canvas>
    <p>{words.tally(walk)}</p>
  </figure>
}
