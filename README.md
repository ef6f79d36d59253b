# The Walking Washer

This is a racing game in a web page. You walk a shuddering washing machine across a launderette using only its drum, and move its plug from outlet to outlet as you go. There are five launderettes and three loads, which makes fifteen races. You race the ghost of your best run, and the finish shows the two sets of footprints side by side.

It's written in Stet, whose pages are experimental. It has been tried only in Chromium.

## Run it

Run this command, which needs Node 22.15 or later, and open http://127.0.0.1:8080.

    stet run --watch

### Your first race

The page opens in Quick Wash, with the Everyday load. The finish is the checkered floor at the far end of the room.

1. Hold ↑ for one second, and let go when the knob shows about 240 rpm. The clock starts, and the machine gallops off, veering to its right.
2. After three or four seconds, the coach says "That's the end of the cord. Move the plug!" Within a second, press ← and then Space. The first key reverses the drum, so that the machine veers back to its left. The second moves the plug to the outlet that says "Plug in here".
3. About five seconds later, the coach says the same again. Press Space.
4. The machine crosses the line, and the finish shows your time and your footprints. A time of 10.00 or less earns three stars. Choose "Run it again" to race your ghost.

If the machine gets stuck, press R to start over. The "?" in the top bar explains the other gaits and keys.

## What is proved, and what is only tested

    stet prove
    stet test --scripts   # This needs Chromium too.

The proofs cover all three loads. They're about the game's rules, and not the page around them, except where they say so. It's only tested that the page passes your moves to the rules, adds nothing of its own, and shows and saves their answers. The proofs about distance and shapes cover places up to 100 meters each way from the room's corner. No proof says that the page can't panic.

**A foot slides only when the push on it beats the grip of the floor beneath it.**
- It's proved that on every tick, a foot stays exactly where it was unless its push beats the grip of the top surface under it. It's marked as sliding then, and at no other time, and nothing but a tick moves it. Mats and puddles cover just their own boxes and circles, to a thousandth of a millimeter.
- The push, the weight on each foot, the grip and the way that a foot slides are only tested.

**The cord never stretches past its length.**
- It's proved that the middle of the machine is never further from its outlet than that, and that the distance agrees with Pythagoras. This holds because it's checked before every move, and a move that would break it isn't made. The same check keeps the machine out of the walls and the furniture. Each starting place is checked when its layout is made.
- It's only tested where the walls and the furniture begin, that the machine bounces off them and doesn't freeze, and that the drawn cord is no longer, to a millimeter.

**At a plug change, the machine takes the nearest free outlet, and it always holds exactly one.**
- That's proved, and so are which outlet wins a tie, when a radio or an iron has its outlet, and that the cord reaches the new one. Nothing else moves the plug. A plug change adds one to the count, and leaves the machine, the floor, the clock and the footprints alone.
- It's proved that a press on the outlet that Space would take moves the plug there, and that a press on any other leaves the run as it was. So is which outlet a press is on when it fits several.
- It's proved when the coach says to wait for an iron, and that no outlet is suggested then. At any other time, the suggested outlet is the one that the plug would move to.
- The length of the power cut is only tested, and so is that a press costs no more time than Space. So are which places fit an outlet, that a press acts as it goes down, what the coach counts as the end of the cord, its words, and that the label and the button's light follow the suggestion.

**"Plug in here" isn't hidden, and a press on a label is on the one that shows.**
- It's proved that the labels are stacked with no arrow or other kind of label over "Plug in here", and that stacking drops no outlet's label. A press fits a label exactly where nothing above it in the stack has that place.
- It's only tested which label says "Plug in here", that the stack is painted in its order and its places, that the advice moves away, and that the arrow finds a clear place, on scenes down to 190 by 192 pixels.

**A press on the scene never starts, resumes or abandons a race, turns the knob or reverses the drum.**
- That's proved of any press that's handed to the scene. It also leaves the run alone if the race isn't running, or if the button isn't the main one. This proof is about the page, and rests on Stet's experimental model of a page's state.
- It's only tested that a tap on the scene is handed to it, and to no control. The tests tap beside every nearby control, with a fine finger and a wide one, in six windows.

**The load lightens, and each liter becomes a puddle.**
- It's proved that a run starts with its load soaking, and keeps that load. The water never rises or falls below zero, and the machine loses a kilogram with each liter. The floor gains one puddle for each whole liter, whose middle is never beyond a wall, and nothing else about the floor changes.
- Each load's figures are only tested. So are how fast the water goes, that the last liter goes too, where it lands, that the feet then bear less, and that the gaits move up the knob.

**The finish shows the best earlier run.**
- It's proved that a run's result has its time, all its footprints, and the earlier record for the same race. So is when a run replaces that record, and that it loses and touches no other. No two races share a record, and Everyday's keep their older names. The scene paints bubbles only for a run that has crossed the line.
- The compiler checks that nothing saves anything but the end of a run and the mute button. That doesn't cover what those two save.
- It's only tested that the finish shows that result with the right stars and verdict, that it ignores an early press, and that the right launderette's record is saved and read back, even beside a damaged one. So are when a run ends, where footprints are made, and that the ghost is the right race's and crosses the line at its recorded time. That a new record outlasts a killed browser was only tried by hand.

**Everything else that's drawn or heard, and every other control, is only tested.**
- Page tests race by the keys across all five launderettes with Everyday, two with Towels and one with the Duvet, and each has to save just the walk that the rules give. Others play the first race above, wait for the coins to run out, and read the canvases' pixels. Of a mouse's other buttons, they press only the right one.
- On the rules alone, a simple driver earns three stars in all fifteen races, and with Everyday it has to end at an exact time and place. Each gait is tried on each surface, mostly with Everyday. What the coach says of a gait is compared with each load's pace on tile.
- Each count of stars is read by its shapes, and a script reads the screen in Chromium's dark and light contrast themes.
- No test can hear the browser, so the tests check which notes are asked for. A script checks that Chromium starts them when the mouse or a finger begins a first race.

## The rules

### The controls

| To | Keys | Mouse or finger |
|-|-|-|
| speed the drum up, or slow it down | tap or hold ↑ or ↓ | turn the knob |
| spin it left or right | ← or → | Left or Right |
| move the plug | Space | Move the plug, or press the nearest free outlet |
| choose the load | L, for the next | Everyday, Towels or Duvet |
| pause, or start over | P, or R | the top bar |

- A held key turns the knob by 240 rpm a second, between 0 and 380. If it has turned it by less than 10 rpm when it comes up, and the race is running, it makes that up to 10. If ↑ and ↓ are both down, each is made up by itself.
- A key that was held through starting over, or through leaving the window, isn't made up. After starting over, it turns nothing until ↑ or ↓ next goes down or comes up.
- A race pauses when its window loses the focus. Pressing ↑ or turning the knob carries on with a paused race, and letting go of a key doesn't.
- Only a mouse's main button works a control. But if the right one is pressed during a drag of the knob, the drag goes on until both are up.
- The top bar, Pause and Mute included, ignores a second finger while one is on the knob.
- The letter keys do nothing with a keyboard layout that isn't Latin.

### Walking

- The drum's speed picks the gait. A **creep** goes forward when the drum spins right, and backward when it spins left. A **pivot** turns on the spot. A **gallop** bounds ahead, and veers the way the drum spins. A **whirl** is too fast to walk. Near the edge of its band, each gait mixes with the next.
- No gait moves the machine directly. The load only throws the cabinet back and forth, and takes weight on and off its feet, and friction does the rest. That shaking is tuned for play, and isn't measured from a real machine.
- A foot has the grip of the top surface under it, spilled puddles included. The help says that tile is quickest. That's true of a gallop, but a soaking load creeps and pivots faster in a puddle.

### The loads and their water

| Load | Dry weight | Water | Sheds water | Shake | Veer |
|-|-|-|-|-|-|
| Everyday | 12 kg | 8 L | × 1 | × 1 | × 1 |
| Towels | 16 kg | 16 L | × 2 | × 0.7 | × 1 |
| Duvet | 10 kg | 10 L | × 0.5 | × 1 | × 4 |

- The machine weighs 38 kg, plus the load and its water. Shake scales how hard the load throws and twists the cabinet, and veer scales only the gallop's twist.
- The page opens on Everyday. Choosing a load or a launderette starts the race over, even if it's already chosen. Changing launderette or starting over keeps the load.
- Every soaking load has the same bands, and has water up to the middle of the porthole.
- As water spins out, every gait moves up the knob, so a gallop that's left alone can fade into a pivot. Dry towels or a dry duvet can't whirl, since the knob ends first. The knob shows no band past its end, and no name that doesn't fit its band.
- Each liter lands behind the machine as a new puddle. It lands against any wall that it meets, and can run under the furniture, out of sight. The last 0.05 liters go all at once.

### The cord and the plug

- The cord is 3 meters long. That's measured straight from the outlet to the middle of the machine, since it passes over the furniture.
- The plug moves only when the player says so, and it takes the nearest free outlet. Of two others that are equally near, it takes the first in the layout. Pulling the plug frees the machine's own outlet, so if none is nearer than that, the plug stays, at no cost.
- Moving the plug cuts the power for 0.4 seconds, however it's done.
- An outlet isn't free while a radio or an iron has it. An iron wants its outlet for five seconds in every nine, but never pulls the machine's plug.
- The outlet that the plug would move to says "Plug in here", and the plug button is lit while the race is running.
- At the end of the cord, the coach says to wait if an iron has an outlet that's nearer than every free one, the machine's own included. Then no outlet says "Plug in here", even in a pause, and the button isn't lit. Every way of moving the plug still works.

### Pressing the scene

- A tap whose middle is on the scene is a press on the scene, however wide the finger, and it works no control. The welcome and the "Paused" notice aren't part of the scene. During a race, a finger on the scene doesn't scroll or zoom the page.
- A press is on an outlet if it lands on its socket or its label, as they were last drawn, or within 22 pixels of the socket's middle. If it fits two outlets, it's on the one whose socket's middle is closer.
- A label counts only where it shows, and not where another label, the finish's arrow or the advice lies over it. A press does go through the advice to a socket.
- A press acts once, as the finger or the button goes down, even beside a finger on the knob, and only while the race is running. On the outlet that Space would take, it moves the plug. Anywhere else it does nothing, costs nothing and gives no reason, even on a green outlet that the cord would reach.
- The scene is drawn a frame behind the race. So for one frame after another outlet becomes the nearest free one, a press on "Plug in here" does nothing.

### The labels and the coach

- The machine's cabinet shows through any part of a label that covers it, the finish's included. The words stay solid.
- Once any of the finish's label is off the scene, an arrow at the scene's edge takes its place, and points at it.
- No arrow or other label hides any of "Plug in here". Where the finish's label or arrow would meet that, its socket or the advice, an arrow points at the finish from the nearest clear place. On a scene with no room for that, it stays under "Plug in here".
- The coach gives one piece of advice at a time, and explains the gait when nothing else needs saying. With a soaking load, it calls 40 rpm to under 55 "barely budging", or to under 60 for Towels, and 270 to under 290 "nearly too fast to walk". Those figures rise with the gaits.
- In a window that's at most 760 pixels wide or 520 high, the advice has its own place above the scene. Otherwise it lies over the scene, and crosses to the bottom if "Plug in here" comes under it.
- The welcome says how the chosen load drives, and the help says it of all three.

### The finish and the records

- The coins last five minutes. A run that outlasts them changes no record.
- Each race has its own best time, ghost and stars. A finished run replaces its record if it's faster or the first. A three-star run that's slower than the best is told to catch its ghost.
- The finish stays until the player presses one of its buttons, R or Escape. A press outside it does nothing, and nor does L. A finger or a mouse button that goes down before it's half a second old presses nothing there, whenever it comes up. Keys work at once.
- After Saturday Rush, the finish leads on to Quick Wash with the next load, until the Duvet's.
- The records are kept in the browser. One that names no load, as an older save's do, is Everyday's.
- A damaged record is left out, and the others are kept. If they can't be read at all, the game starts with none, and doesn't say so.
- A browser has no lock on its storage, so of two tabs that finish within a few milliseconds, one may lose its record.

### The screen and the sound

- An earned star is solid, and an unearned one is hollow. In a dark or light contrast theme, the footprints' legend and the knob's bands keep their colors, the gauges keep their bars, and the plug button keeps its light.
- A very small window, such as a phone's split screen or 400% zoom, leaves little or no scene.
- The hum and the thumps start with the race. But a browser may allow no sound until a finger has lifted, so a first race that's started by holding a finger on the knob is silent until then.
- A plug change clicks, and only crossing the line earns the tune and the bubbles. A muted race is silent.

## The code

The program is in site/src.

| Where | What it has |
|-|-|
| rules/ | The physics, the loads, the cord, the layouts and the records, with no vars or views. Start at run.stet. |
| game.stet | The race's state, and all that the player can do to it. |
| input/ | keyboard.stet says what each key does, held_keys.stet turns the knob while ↑ or ↓ is down, and pointer.stet knows where and when each press went down. |
| paint/ | All that's drawn on a canvas. A sign is a label, the finish's arrow or the advice. sign.stet stacks them, and target.stet says which outlet a press is on. colors.stet has the colors that the controls share with the canvas. |
| views/ | The markup and its styles. stage.stet films the scene, and takes the presses on it. site/style.css names the phone layouts, and says which sheets must agree on each. |
| sound.stet, words.stet | The noises, and the sentences and figures that the player reads. |

A module's tests are beside it. saved_records.tests, launderettes.tests and loads.tests each follow one subject across the whole page. The page tests share four files:

- helpers.tests opens the game, plays it and reads its figures.
- pixels.tests reads a canvas.
- palette.tests names the colors that they expect.
- twin.tests plays a race on the page and on the rules at once.

The last two, and the claims' spec functions, repeat parts of the code on purpose, so that one slip can't change both. The scripts in test/ drive the built site in Chromium, for what a page test can't give it, such as a finger's width.

The page uses Stet's look, icons, dialog, tooltips and shortcuts. The shortcuts widget hears only keys that go down, so keyboard.stet also listens for those that come up. The coach's advice isn't a toast, since it has to last as long as its cause does, and not for a set time. The loads are the look's segmented buttons and not tabs, since tabs would take ← and →, which spin the drum. The speed knob is drawn by hand, since no slider has bands that move.
