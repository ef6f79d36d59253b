// A race on the page, and the same race played on the rules alone, which says what the page should
// be showing.
import test_tabs { BrowserTab, role, wait }
import ./helpers { choose_launderette }
import ./rules/driver { route, steer }
import ./rules/drum { Dial, Spin }
import ./rules/level { Level }
import ./rules/load { Load }
import ./rules/run { Run }
import ./rules/vector { Vector }

pub data Twin { tab: BrowserTab, run: Run, dial: Dial = Dial {} }

// A held key turns the knob by 240 rpm a second, and there are 250 ticks in a second.
pub table Hand | key: Str? | rpm_a_tick: F64 {
  faster       | "up"      | 0.96
  slower       | "down"    | -0.96
  resting      | none      | 0.0
}

pub fn Twin.new(tab: BrowserTab, level: Level, load: Load = :everyday) -> Twin {
  tab.click(role(:button, load.title))
  choose_launderette(tab, level.title)
  Twin { tab, run: Run(level.course(), load) }
}

// `time` has to be a whole number of frames.
pub fn Twin.play(edit self, hand: Hand, time: Duration) {
  before = @dial.speed
  @play_rules(hand, time)
  @let_go(hand, before)
  @play_page(hand, time)
}

// A press that has turned the knob by less than 10 rpm makes that up to 10.
fn Twin.let_go(edit self, hand: Hand, before: F64) {
  if hand == :resting or @run.is_over() or (@dial.speed - before).abs() >= 10.0 { return }
  @dial.turn_to(if hand == :faster { before + 10.0 } else { before - 10.0 })
}

fn Twin.play_rules(edit self, hand: Hand, time: Duration) {
  for _ in 0..time.ms() / 4 {
    if @run.is_over() { break }
    @dial.turn_to(@dial.speed + hand.rpm_a_tick)
    @run.tick(@dial)
  }
}

fn Twin.play_page(self, hand: Hand, time: Duration) {
  if hand.key is some(key) { @tab.key_down(key) }
  wait(time)
  if hand.key is some(key) { @tab.key_up(key) }
}

pub fn Twin.change_plug(edit self) {
  @tab.press("space")
  _ = @run.change_plug()
}

fn Twin.set_spin(edit self, spin: Spin) {
  @tab.press(if spin == :clockwise { "right" } else { "left" })
  @dial.spin = spin
}

// Follows the driver's route by the keys, and returns just after the line.
pub fn Twin.cross(edit self, level: Level) {
  for (x, y) in route(level) {
    goal = Vector(x, y)
    while @choose(goal) is some(choice) {
      if choice.spin != @dial.spin { @set_spin(choice.spin) }
      if choice.moves_plug { @change_plug() }

      // A step in the browser is slow, so the page catches up only when the choice changes.
      var time = 0s
      before = @dial.speed
      while time == 0s or @choose(goal) == choice {
        @play_rules(choice.hand, 100ms)
        time += 100ms
      }

      @let_go(choice.hand, before)
      @play_page(choice.hand, time)
    }
  }
}

data Choice { hand: Hand, spin: Spin, moves_plug: Bool }

// There's nothing to choose once the machine is at the goal, or the run is over.
fn Twin.choose(self, goal: Vector) -> Choice? {
  if @run.washer.pose.at.distance_to(goal) <= 0.55 or @run.is_over() { return none }

  var wanted = copy @dial
  steer(edit wanted, @run, goal)
  change = wanted.speed - @dial.speed
  Choice {
    hand: if change > 12.0 { :faster } else if change < -12.0 { :slower } else { :resting },
    spin: wanted.spin,
    moves_plug: @run.slack() < 0.3 and @run.next_outlet() is not none,
  }
}
