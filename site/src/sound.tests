import test_tabs { css, wait }
import ./helpers { Pointer, open_game, race_until_over_line, seconds_shown, shrink, turn_up }
import ./rules/vector { Vector }

with test_tabs

pub shared data FakeSpeaker {}

pub FakeSpeaker is Speaker {
  fn start(self, _context: AudioContext, _note: Note) {}
}

pub type Noise = hum | thump | click | tune

// Each noise's notes have a length of their own. A thump in a puddle is shorter than the others.
fn noise_of(note: Note) -> Noise {
  match (note.seconds * 1000.0).round().to_int() {
    some(300) => :hum
    some(140 | 100) => :thump
    some(120) => :click
    some(400) => :tune
    else => panic("no noise has a note of that length")
  }
}

// The first pitch of each note of this noise that the page has asked for, to the nearest hertz.
pub fn pitches_of(noise: Noise) -> List<F64> {
  notes = Speaker.start.calls.map(call => call.args.note)
  notes.filter(note => noise_of(note) == noise).map(note => note.from_hertz.round())
}

test "muting outlasts a reload, and the race goes on either way" {
  tab = open_game()
  tab.click("Mute")
  tab.reload()
  turn_up(tab, 500ms)
  tab.click("Unmute")
  turn_up(tab, 500ms)
  expect tab.is_visible("Mute") and seconds_shown(tab) >= 0.8
}

test "a race has the hum, the thumps, a click for each plug change, and last the tune"
    with Speaker = FakeSpeaker {} {
  set_time_limit(120s)
  tab = open_game()
  shrink(tab)
  race_until_over_line(tab)
  wait(1500ms)
  expect pitches_of(:hum).has(70.0 + 240.0) and pitches_of(:thump).has(170.0)
  expect pitches_of(:click).size == 2 and tab.has_text(css("figure"), " 2 plug changes")
  expect pitches_of(:tune) == [784.0, 1047.0, 988.0, 880.0, 784.0, 1047.0, 1319.0]
  noises = Speaker.start.calls.map(call => noise_of(call.args.note))
  expect noises.find(:tune) == noises.size - 7
}

test "the same race asks for no note when it's muted" with Speaker = FakeSpeaker {} {
  set_time_limit(120s)
  tab = open_game()
  tab.click("Mute")
  shrink(tab)
  race_until_over_line(tab)
  wait(1500ms)
  expect tab.has_text(css("figure"), " 2 plug changes")
  expect Speaker.start never called
}

test "muting stops the notes partway through a race or the tune, until it's undone"
    with Speaker = FakeSpeaker {} {
  set_time_limit(120s)
  tab = open_game()
  shrink(tab)
  if each(true, false) { race_until_over_line(tab) } else { turn_up(tab, 1s) }
  tab.press_in("Mute", "enter")
  so_far = Speaker.start.calls.size
  wait(300ms)
  expect Speaker.start.calls.size == so_far
  tab.press_in("Unmute", "enter")
  wait(300ms)
  expect Speaker.start.calls.size > so_far
}

// A browser may allow no sound while a first finger is still down.
test "however a first race is started, it's heard as soon as a browser allows, unless it's muted"
    with Speaker = FakeSpeaker {} {
  set_time_limit(120s)
  (pointer, is_silent) = (each<Pointer?>(none, :mouse, :finger), each(false, true))
  tab = open_game()
  if is_silent {
    tab.click("Mute")
    tab.reload()
  }

  if pointer is some(it) {
    it.go_down(tab, "Drum speed", at: Vector(40.0, -90.0))
  } else {
    tab.key_down("up")
  }

  if pointer == :finger {
    wait(500ms)
    Pointer.finger.come_up(tab)
  }

  wait(1200ms)
  expect seconds_shown(tab) >= 1.2
  expect (pitches_of(:hum).is_empty(), pitches_of(:thump).is_empty()) == (is_silent, is_silent)
}
