// A race on the page, and the same race played on the rules alone, which says what the page should
// be showing.
import test_tabs { BrowserTab, css, wait }
import ./helpers { seconds_shown }
import ./rules/drum { Dial }
import ./rules/level { Level }
import ./rules/run { Run }

pub data Twin { tab: BrowserTab, run: Run, dial: Dial = Dial {} }

// A held key turns the knob by 240 rpm a second, and there are 250 ticks in a second.
pub table Hand | key: Str? | rpm_a_tick: F64 {
  faster       | "up"      | 0.96
  slower       | "down"    | -0.96
  resting      | none      | 0.0
}

pub fn Twin.new(tab: BrowserTab, level: Level) -> Twin {
  tab.click(css("nav button", showing: level.title))
  Twin { tab, run: Run(level.course()) }
}

pub fn Twin.play(edit self, hand: Hand, time: Duration) {
  if hand.key is some(key) { @tab.key_down(key) }
  wait(time)
  if hand.key is some(key) { @tab.key_up(key) }

  shown_ms = (seconds_shown(@tab) * 1000.0).round()
  while F64(@run.elapsed_ms) < shown_ms {
    @dial.turn_to(@dial.speed + hand.rpm_a_tick)
    @run.tick(@dial)
  }
}

pub fn Twin.change_plug(edit self) {
  @tab.press("space")
  _ = @run.change_plug()
}
