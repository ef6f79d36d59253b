// The controls, which are dressed as the front of the machine.
import ../game
import ../rules/cord
import ../rules/drum { full_liters }
import ../words

pub view Panel() {
  live liters = game.run.washer.drum.liters
  live slack = game.run.slack()

  <section class="panel" aria-label="Controls">
    <div class="display">
      <span role="timer" aria-label="Time">{words.clock(game.run.elapsed_ms)}</span>
    </div>
    <div class="gauges">
      <Gauge name="Water" unit="L" amount={@liters} full={full_liters} color="#3aa5e0"/>
      <Gauge name="Cord left" unit="m" amount={@slack} full={cord.length} color="#ff8a2a"/>
    </div>
  </section>
}

view Gauge(name: Str, unit: Str, amount: F64, full: F64, color: Literal) {
  <div class="gauge">
    <span>"{name} "</span>
    <b>"{amount.to_fixed(1)} {unit}"</b>
    <div class="track">
      <div style.width="{(amount / full * 100.0).round()}%" style.background-color={color}></div>
    </div>
  </div>
}
