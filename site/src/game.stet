// The state of the game, and everything that the player can do to it.
import storage
import ./rules/drum { Dial, Spin }
import ./rules/load { Load }
import ./rules/press { press_outlet }
import ./rules/race { Race }
import ./rules/records { Outcome, Records, Walk }
import ./rules/run { Run }
import ./rules/washer { tick_ms, tick_seconds }

// How fast a held key turns the dial.
const rpm_a_second = 240.0

// How far the quickest tap turns it.
const tap_rpm = 10.0

// A hidden tab gets no frames, so a longer gap than this counts as this.
const longest_frame_ms = 120.0

const first_race = Race { level: :quick_wash, load: :everyday }

pub type Phase = ready | running | paused | over

pub var race = first_race
pub var run = Run(first_race.level.course(), first_race.load)
pub var phase = Phase.ready
pub var dial = Dial {}
pub var outcome: Outcome? = none

// 1 while a key is turning the dial up, and -1 while one is turning it down.
var throttle = 0.0

// `owed_rpm` is how far a press still is from a whole tap.
data Press { throttle: F64, owed_rpm: F64 = tap_rpm }

// The keys that are down. The latest one turns the dial.
var presses: List<Press> = []

// `:unsent` outlasts a crash. Until a run ends, the records that an older page left stand in.
live older = storage.slot("records", Records(), from_text: Records.read)
live saved = storage.slot("records", @older.value, from_text: Records.read, area: :unsent)
pub live best: Walk? = @saved.value.of(@race)

pub fn best_ms(race: Race) -> Int? { @saved.value.of(race)?.time_ms }

pub fn open(race: Race) {
  @race = race
  @run = Run(race.level.course(), race.load)
  @phase = :ready
  @dial = Dial {}
  @outcome = none
  announce.stop()

  // A key may still be down from the last race.
  @throttle = 0.0
  for edit press in @presses { press.owed_rpm = 0.0 }
}

pub fn restart() { open(@race) }

pub fn choose_load(load: Load) { open(Race { ..@race, load }) }

pub fn next_load() { choose_load(@race.load.next() else :everyday) }

// Starts the race, or carries on with one that's paused.
pub fn start() {
  if @phase != :over { @phase = :running }
}

pub fn set_speed(speed: F64) {
  if @phase == :over { return }
  @dial.turn_to(speed)
  if speed > 0.0 { start() }
}

pub fn hold(throttle: F64) {
  @presses.push(Press { throttle })
  @throttle = throttle
  if throttle > 0.0 { start() }
}

// A tap can fall between two frames, so what it still owes is made up here.
pub fn let_go(throttle: F64) {
  if @phase == :running and @presses.last_where(it => it.throttle == throttle) is some(press) {
    @dial.turn_to(@dial.speed + throttle * press.owed_rpm)
  }

  @presses.retain(other => other.throttle != throttle)
  @throttle = @presses.last()?.throttle else 0.0
}

pub fn forget_presses() {
  @presses.clear()
  @throttle = 0.0
}

pub fn set_spin(spin: Spin) { @dial.spin = spin }

pub fn change_plug() {
  if @phase == :running { _ = @run.change_plug() }
}

pub fn plug_into(index: Size) {
  if @phase == :running { press_outlet(edit @run, index) }
}

pub fn pause() {
  if @phase == :running { @phase = :paused }
}

pub fn toggle_pause() {
  if @phase == :paused { @phase = :running } else { pause() }
}

// Every tick is the same length, so the machine walks alike at any frame rate.
task play {
  run while @phase == :running

  var last_frame = await Window.next_frame()
  var owed_ms = 0.0
  while not @run.is_over() {
    now = await Window.next_frame()
    owed_ms += min(now - last_frame, longest_frame_ms)
    last_frame = now
    while owed_ms >= F64(tick_ms) and not @run.is_over() {
      owed_ms -= F64(tick_ms)
      follow_throttle()
      @run.tick(@dial)
    }
  }

  finish()
}

fn follow_throttle() {
  before = @dial.speed
  @dial.turn_to(before + @throttle * rpm_a_second * tick_seconds)
  if edit @presses.last() is some(press) {
    press.owed_rpm = max(press.owed_rpm - (@dial.speed - before).abs(), 0.0)
  }
}

fn finish() {
  (level, ended) = (@race.level, @run)
  announce(@saved.change(it => it.conclude(level, ended)))
  @phase = :over
}

// The bubbles get a moment to themselves first.
action announce(outcome: Outcome) {
  restart if running

  await sleep(1400ms)
  @outcome = outcome
}
