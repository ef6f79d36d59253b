// The state of the game, and everything that the player can do to it.
import storage
import ./input/held_keys
import ./rules/drum { Dial, Spin }
import ./rules/load { Load }
import ./rules/press { press_outlet }
import ./rules/race { Race }
import ./rules/records { Outcome, Records, Walk }
import ./rules/run { Run }
import ./rules/washer { tick_ms }

// A hidden tab gets no frames, so a longer gap than this counts as this.
const longest_frame_ms = 120.0

const first_race = Race { level: :quick_wash, load: :everyday }

pub type Phase = ready | running | paused | over

pub var race = first_race
pub var run = Run(first_race.level.course(), first_race.load)
pub var phase = Phase.ready
pub var dial = Dial {}
pub var outcome: Outcome? = none

// `:unsent` outlasts a crash. Until a run ends, the records that an older page left stand in.
live older = storage.slot("records", Records(), from_text: Records.read)
live saved = storage.slot("records", @older.value, from_text: Records.read, area: :unsent)
pub live best: Walk? = @saved.value.of(@race)

pub fn best_ms(race: Race) -> Int? { @saved.value.of(race)?.time_ms }

pub fn open(race: Race) {
  @race = race
  @run = Run(race.level.course(), race.load)
  @phase = :ready
  @dial = Dial {}
  @outcome = none
  announce.stop()
  held_keys.suspend()
}

pub fn restart() { open(@race) }

pub fn choose_load(load: Load) { open(Race { ..@race, load }) }

pub fn next_load() { choose_load(@race.load.next() else :everyday) }

// Starts the race, or carries on with one that's paused.
pub fn start() {
  if @phase != :over { @phase = :running }
}

pub fn set_speed(speed: F64) {
  if @phase == :over { return }
  @dial.turn_to(speed)
  if speed > 0.0 { start() }
}

pub fn set_spin(spin: Spin) { @dial.spin = spin }

pub fn change_plug() {
  if @phase == :running { _ = @run.change_plug() }
}

pub fn plug_into(index: Size) {
  if @phase == :running { press_outlet(edit @run, index) }
}

pub fn pause() {
  if @phase == :running { @phase = :paused }
}

pub fn toggle_pause() {
  if @phase == :paused { @phase = :running } else { pause() }
}

// Every tick is the same length, so the machine walks alike at any frame rate.
task play {
  run while @phase == :running

  var last_frame = await Window.next_frame()
  var owed_ms = 0.0
  while not @run.is_over() {
    now = await Window.next_frame()
    owed_ms += min(now - last_frame, longest_frame_ms)
    last_frame = now
    while owed_ms >= F64(tick_ms) and not @run.is_over() {
      owed_ms -= F64(tick_ms)
      held_keys.turn_for_a_tick(edit @dial)
      @run.tick(@dial)
    }
  }

  finish()
}

fn finish() {
  (level, ended) = (@race.level, @run)
  announce(@saved.change(it => it.conclude(level, ended)))
  @phase = :over
}

// The bubbles get a moment to themselves first.
action announce(outcome: Outcome) {
  restart if running

  await sleep(1400ms)
  @outcome = outcome
}
