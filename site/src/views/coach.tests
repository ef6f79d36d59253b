import test_tabs { css, role, wait }
import ../helpers { choose_launderette, open_game, turn_up }

with test_tabs

test "the coach greets the player, and says when to move the plug" {
  tab = open_game()
  expect tab.is_visible(role(:heading, "Quick Wash"))
  turn_up(tab, 1s)
  expect not tab.is_visible(role(:heading, "Quick Wash"))
  wait(4s)
  expect tab.texts(role(:status)) == ["That's the end of the cord. Move the plug!"]
  tab.press("space")
  expect tab.texts(role(:status)) == ["A gallop veers the way the drum spins. Reverse it to steer."]
}

test "near each end of the knob, the coach says that the machine only just walks" {
  set_time_limit(120s)
  (held, until, sentence) = each(
    (200ms, 2s, "Barely budging. Turn the knob up a little."),
    (300ms, 2s, "Spin right to creep forward, or left to back up."),
    (1200ms, 4500ms, "Nearly too fast to walk. Ease the knob down to gallop."),
    (2s, 4500ms, "Too fast to walk! It just hums and sheds water."),
  )
  tab = open_game()
  turn_up(tab, held)
  wait(until - held)
  expect tab.texts(role(:status)) == [sentence]
}

test "at the end of the cord, the coach says to wait for an iron that has the nearest outlet" {
  tab = open_game()
  choose_launderette(tab, "Ironing Day")
  turn_up(tab, 1s)
  wait(3500ms)
  expect tab.texts(role(:status)) == ["An iron has a nearer outlet. It'll be free soon."]
  wait(700ms)
  expect tab.texts(role(:status)) == ["That's the end of the cord. Move the plug!"]
}

test "on a phone the advice covers none of the scene, which stays where it is" {
  set_time_limit(120s)
  (width, height) = each((390, 800), (320, 568), (844, 390), (667, 375), (568, 320))
  tab = open_game()
  tab.resize(width, height)
  scene = tab.bounding_box(css("#scene"))
  turn_up(tab, 1s)
  for sentence in [
    "A gallop veers the way the drum spins. Reverse it to steer.",
    "That's the end of the cord. Move the plug!",
  ] {
    expect tab.texts(role(:status)) == [sentence] and tab.bounding_box(css("#scene")) == scene
    expect not tab.bounding_box(role(:status)).overlaps(scene)
    wait(3500ms)
  }

  tab.press("p")
  expect tab.bounding_box(css("#scene")) == scene
}

test "the welcome says how the chosen load drives, and the help says it of all three" {
  sentences = [
    "The everyday wash dries steadily, and veers only a little.",
    "Towels are heavy and dry fast, so keep turning the knob up.",
    "The duvet dries slowly and veers hard, so keep reversing it.",
  ]
  tab = open_game()
  for sentence in sentences {
    expect tab.texts(css(".notice .load")) == [sentence]
    tab.press("l")
  }

  tab.click("How to play")
  expect sentences.all(sentence => tab.has_text(css("dialog"), sentence))
}
