// The state of the game, and everything that the player can do to it.
import storage
import ./rules/drum { Dial, Spin }
import ./rules/level { Level }
import ./rules/records { Outcome, Records, Walk }
import ./rules/run { Run }
import ./rules/washer { tick_ms, tick_seconds }

// How fast a held key turns the dial.
const rpm_a_second = 240.0

// A hidden tab gets no frames, so a longer gap than this counts as this.
const longest_frame_ms = 120.0

pub type Phase = ready | running | paused | over

pub var level = Level.quick_wash
pub var run = Run(Level.quick_wash.course())
pub var phase = Phase.ready
pub var dial = Dial {}
pub var outcome: Outcome? = none

// 1 while a key is turning the dial up, and -1 while one is turning it down.
var throttle = 0.0

// `:unsent` outlasts a crash. Until a run ends, the records that an older page left stand in.
live older = storage.slot("records", Records(), from_text: Records.read)
live saved = storage.slot("records", @older.value, from_text: Records.read, area: :unsent)
pub live best: Walk? = @saved.value.best.get(@level.name)

pub fn best_ms(level: Level) -> Int? { @saved.value.best.get(level.name)?.time_ms }

pub fn open(level: Level) {
  @level = level
  @run = Run(level.course())
  @phase = :ready
  @dial = Dial {}
  @throttle = 0.0
  @outcome = none
  announce.stop()
}

pub fn restart() { open(@level) }

// Starts the race, or carries on with one that's paused.
pub fn start() {
  if @phase != :over { @phase = :running }
}

pub fn set_speed(speed: F64) {
  if @phase == :over { return }
  @dial.turn_to(speed)
  if speed > 0.0 { start() }
}

pub fn set_throttle(throttle: F64) { @throttle = throttle }

pub fn set_spin(spin: Spin) { @dial.spin = spin }

pub fn change_plug() {
  if @phase == :running { _ = @run.change_plug() }
}

pub fn pause() {
  if @phase == :running { @phase = :paused }
}

pub fn toggle_pause() {
  if @phase == :paused { @phase = :running } else { pause() }
}

// Every tick is the same length, so the machine walks alike at any frame rate.
task play {
  run while @phase == :running

  var last_frame = await Window.next_frame()
  var owed_ms = 0.0
  while not @run.is_over() {
    now = await Window.next_frame()
    owed_ms += min(now - last_frame, longest_frame_ms)
    last_frame = now
    while owed_ms >= F64(tick_ms) and not @run.is_over() {
      owed_ms -= F64(tick_ms)
      @dial.turn_to(@dial.speed + @throttle * rpm_a_second * tick_seconds)
      @run.tick(@dial)
    }
  }

  finish()
}

fn finish() {
  (name, ended) = (@level.name, @run)
  announce(@saved.change(it => it.conclude(name, ended)))
  @phase = :over
}

// The bubbles get a moment to themselves first.
action announce(outcome: Outcome) {
  restart if running

  await sleep(1400ms)
  @outcome = outcome
}
