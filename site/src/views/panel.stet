// The controls, which are dressed as the front of the machine.
import icons { Icon }
import widgets/shortcuts { KeyCaps }
import ../game
import ../input/pointer
import ../paint/colors
import ../rules/advice { invited_outlet }
import ../rules/cord
import ../rules/drum { Spin }
import ../rules/load { Load }
import ../words
import ./speed_dial { SpeedDial }

pub view Panel() {
  live liters = game.run.washer.drum.liters
  live slack = game.run.slack()

  <section class="panel" aria-label="Controls">
    <div class="loads">
      <div class="segmented" role="group" aria-label="Load">
        for load in Load.all {
          <button aria-pressed={load == game.race.load} on.click={game.choose_load(load)}>
            {load.title}
          </button>
        }
      </div>
      <span class="keys"><KeyCaps keys="l"/></span>
    </div>
    <div class="display">
      <span role="timer" aria-label="Time">{words.clock(game.run.elapsed_ms)}</span>
      <div class="targets">
        <span>"Best {game.best_ms(game.race).map(words.clock) else "–"} "</span>
        <span data-tip="The time for three stars">"★★★ {words.clock(game.race.par_ms())}"</span>
      </div>
    </div>
    <div class="dial">
      <SpeedDial/>
      <p class="keys"><KeyCaps keys="down"/>"slower · faster"<KeyCaps keys="up"/></p>
    </div>
    <div class="buttons">
      <SpinButton spin={:counterclockwise} side="left"><Icon name={icons.rotate_ccw}/></SpinButton>
      <SpinButton spin={:clockwise} side="right"><Icon name={icons.rotate_cw}/></SpinButton>
      <PlugButton/>
    </div>
    <div class="gauges">
      <Gauge
        name="Water"
        unit="L"
        amount={@liters}
        full={game.run.load().liters}
        color={colors.water}
      />
      <Gauge name="Cord left" unit="m" amount={@slack} full={cord.length} color={colors.cord}/>
    </div>
  </section>
}

// A browser sends no click for a second finger, and the first is often on the knob. So these
// buttons act as soon as they're touched, and only need a click that comes from the keyboard. A
// finger is button 0, as the main button of a mouse is.
view SpinButton(spin: Spin, side: shortcuts.Keys, children: view()) {
  <button
    class="plain"
    aria-label="Spin {side}"
    aria-pressed={game.dial.spin == spin}
    on.pointerdown={if event.button == 0 { game.set_spin(spin) }}
    on.click={game.set_spin(spin)}
  >
    children()
    <span class="side">{side}</span>
    <span class="keys"><KeyCaps keys={side}/></span>
  </button>
}

view PlugButton() {
  <button
    class="plain plug"
    class.lit={game.phase == :running and invited_outlet(game.run) is not none}
    style.--light={colors.free_outlet}
    aria-label="Move the plug"
    on.pointerdown={if event.button == 0 { game.change_plug() }}
    on.click={if pointer.is_by_key(event.click_count) { game.change_plug() }}
  >
    <Icon name={icons.plug}/>
    "Move the plug"
    <span class="keys"><KeyCaps keys="space"/></span>
  </button>
}

view Gauge(name: Str, unit: Str, amount: F64, full: F64, color: Literal) {
  <div class="gauge">
    <span>"{name} "</span>
    <b>"{amount.to_fixed(1)} {unit}"</b>
    <div class="track">
      <div style.width="{(amount / full * 100.0).round()}%" style.background-color={color}></div>
    </div>
  </div>
}
