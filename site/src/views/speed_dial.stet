// The knob that sets the drum's speed. The gaits are marked around it, and move as the load dries.
import ../game
import ../paint/colors
import ../rules/drum { top_speed }
import ../rules/gait { Gait }
import ../rules/vector { Vector }
import ../words

// How far the knob turns to either side of straight up.
const sweep_degrees = 135.0
const band_radius = 112.0

// How much of a band each letter of its name needs, with a little to spare in a wide font.
const letter_width = 8.4

pub view SpeedDial() {
  // The pointers that are down on the knob. As with the keys, the latest one counts.
  var pointers: List<Int> = []
  live drum = game.run.washer.drum
  live gait_at_dial = Gait.at_speed(game.dial.speed / @drum.tuning())

  // A drag that began in one race mustn't start the next.
  task let_go {
    restart on game.phase

    if game.phase != :running { @pointers.clear() }
  }

  <svg
    viewBox="-130 -130 260 230"
    role="slider"
    tabindex="0"
    aria-label="Drum speed"
    aria-orientation="vertical"
    aria-valuemin="0"
    aria-valuemax={top_speed}
    aria-valuenow={game.dial.speed.round()}
    aria-valuetext="{game.dial.speed.round()} rpm, {words.gait_name(@gait_at_dial)}"
    on.pointerdown={
      if event.button != 0 { return }
      @pointers.push(event.id)
      turn_toward(event)
    }
    on.pointermove={if @pointers.last() == event.id { turn_toward(event) }}
    on.pointerup={@pointers.retain(id => id != event.id)}
    on.pointercancel={@pointers.retain(id => id != event.id)}
  >
    for gait in Gait.all {
      if gait.from * @drum.tuning() >= top_speed { continue }
      <Band gait={gait} tuning={@drum.tuning()} is_chosen={gait == @gait_at_dial}/>
    }
    <circle class="rim" r="76"/>
    <g transform="rotate({degrees_for(game.dial.speed)})">
      <circle class="knurl" r="72"/>
      <path class="needle" d="M -10 -66 L 0 -101 L 10 -66 Z"/>
    </g>
    <circle class="cap" r="67"/>
    <text class="rpm" y="-10">{@drum.rpm.abs().to_fixed(0)}</text>
    <text class="unit" y="13">"rpm"</text>
    <text class="doing" y="33">{words.doing(@drum.gait(), @drum.rpm < 0.0)}</text>
  </svg>
}

view Band(gait: Gait, tuning: F64, is_chosen: Bool) {
  live from = gait.from * tuning
  live to = min(gait.to * tuning, top_speed)
  live length = (degrees_for(@to) - degrees_for(@from)).to_radians() * band_radius

  <g class="band band-{gait.name}" class.chosen={is_chosen}>
    (start, end) = (place_for(@from), place_for(@to))
    <path
      d="M {start.x} {start.y} A {band_radius} {band_radius} 0 0 1 {end.x} {end.y}"
      stroke={colors.of_gait(gait)}
    />
    name = words.gait_name(gait)
    if F64(name.size) * letter_width <= @length {
      <text y={1.0 - band_radius} transform="rotate({degrees_for((@from + @to) / 2.0)})">
        {name}
      </text>
    }
  </g>
}

fn degrees_for(speed: F64) -> F64 {
  ((speed / top_speed * 2.0 - 1.0) * sweep_degrees).round_to(1)
}

fn place_for(speed: F64) -> Vector {
  Vector(0.0, -band_radius).rotated(degrees_for(speed).to_radians())
}

fn turn_toward(event: PointerEvent) {
  // The hub is as far from the top as it is from the sides.
  offset = Vector(event.x, event.y) - event.width / 2.0
  degrees = offset.x.atan2(-offset.y).to_degrees()

  // At the hub and in the gap at the bottom, the least slip would swing the knob from end to end.
  if offset.length() < event.width / 12.0 or degrees.abs() > 165.0 { return }
  game.set_speed((degrees / sweep_degrees + 1.0) / 2.0 * top_speed)
}
