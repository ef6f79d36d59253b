# The Walking Washer

This is a racing game in a web page. You walk a shuddering washing machine across a launderette using only its drum, and move its plug from outlet to outlet as you go. There are five launderettes and three loads, which makes fifteen races. You race the ghost of your best run, and the finish shows the two sets of footprints side by side.

It's written in Stet, whose pages are experimental. It has been tried only in Chromium.

## Run it

Run this command, which needs Node 22.15 or later, and open http://127.0.0.1:8080.

    stet run --watch

### Your first race

The page opens in Quick Wash, with the Everyday load. The finish is the checkered floor at the far end of the room.

1. Hold ↑ for one second, and let go when the knob shows about 240 rpm. The clock starts, and the machine gallops off, veering to its right.
2. After three or four seconds, the coach says "That's the end of the cord. Move the plug!" Within a second, press ← and then Space. The first key reverses the drum, so that the machine veers back to its left. The second moves the plug to the outlet that says "Plug in here".
3. About five seconds later, the coach says the same again. Press Space.
4. The machine crosses the line, and the finish shows your time and your footprints. A time of 10.00 or less earns three stars. Choose "Run it again" to race your ghost.

If the machine gets stuck, press R to start over. The "?" in the top bar explains the other gaits and keys.

## What is proved, and what is only tested

    stet prove
    stet test --scripts   # This needs Chromium too.

The proofs cover all three loads, and places up to 100 meters each way from the room's corner. They're about the game's rules, except where they name the page. It's only tested that the page passes your moves to the rules, adds nothing of its own, and shows and saves their answers. No proof says that it can't panic.

**A foot slides only when the push on it beats the grip of the floor beneath it.** That's proved for every tick, as is that the foot is marked as sliding just then, and that nothing else moves it. Mats and puddles are proved to cover just their own shapes, to a thousandth of a millimeter. Working out the push, the weight, the grip and the way that a foot slides is only tested.

**The cord never stretches past its length.** That's proved, with a distance that agrees with Pythagoras. It holds because it's checked at the start and before every move, and a move that would break it isn't made. The same check keeps the machine out of the walls and the furniture. Where those begin, that the machine bounces off them without freezing, and the length of the drawn cord are only tested.

**At a plug change, the machine takes the nearest free outlet, and it always holds exactly one.** That's proved, along with ties, when an outlet is free, and that the cord reaches it. Nothing else moves the plug. Moving it adds one to the count, and leaves the machine, the floor, the clock and the footprints alone. The length of the power cut is only tested.

**The coach suggests the right outlet.** It's proved when it says to wait for an iron and suggests none, and that it otherwise suggests the one that the plug would move to. What it counts as the end of the cord, its words, and that the label and the button's light follow it are only tested.

**A press moves the plug just as Space does.** It's proved that a press on the outlet that Space would take moves the plug there, that a press on any other changes nothing, and which outlet wins when a press fits several. It's only tested which places fit an outlet, and that a press acts as it goes down and costs no more time.

**"Plug in here" isn't hidden.** It's proved that no arrow or other kind of label is stacked over it, that stacking drops no outlet's label, and that a press fits a label exactly where nothing is stacked over that. Choosing that label, painting the stack, moving the advice and finding room for the arrow are only tested, the last on scenes down to 190 by 192 pixels.

**A press on the scene never starts, resumes or abandons a race, turns the knob or reverses the drum.** That's proved of the page, on Stet's experimental model of its state. So is that the press leaves the run alone unless it's by the main button in a running race. That a tap reaches the scene and no control is only tested, with fine and wide fingers in six windows.

**The load lightens, and each liter becomes a puddle.** It's proved that a run starts soaking and keeps its load, that the water never rises or goes below zero, and that each liter takes a kilogram with it. The floor changes only by a puddle for each whole liter, whose middle is never beyond a wall. The loads' figures, how fast the water goes, where it lands, and how the feet and the gaits respond are only tested.

**The finish shows the best earlier run.** It's proved that a result has the run's time, all its footprints and the same race's earlier record, and when it replaces that record. It touches no other, no two races share one, and an older save's are Everyday's. The compiler checks that only a run's end and the mute button save anything, but not what they save. When a run ends, its footprints, stars, verdict and ghost, and saving and reading the right record are only tested. That a record outlasts a killed browser was only tried by hand.

**The page paints bubbles only for a run that has crossed the line.** That's proved. All else that's drawn or heard, and every other control, is only tested. Page tests race across all five launderettes, with each load in at least one, and read the canvases' pixels. On the rules alone, a simple driver earns three stars in all fifteen races. No test can hear the browser, so they check only which notes are asked for and started.

## The rules

### The controls

| To | Keys | Mouse or finger |
|-|-|-|
| speed the drum up, or slow it down | tap or hold ↑ or ↓ | turn the knob |
| spin it left or right | ← or → | Left or Right |
| move the plug | Space | Move the plug, or press the nearest free outlet |
| choose the load | L, for the next | Everyday, Towels or Duvet |
| pause, or start over | P, or R | the top bar |

- A held key turns the knob by 240 rpm a second, between 0 and 380. If it has turned it by less than 10 rpm when it comes up, and the race is running, it makes that up to 10. If ↑ and ↓ are both down, each is made up by itself.
- A key that was held through starting over, or through leaving the window, isn't made up. After starting over, it turns nothing until ↑ or ↓ next goes down or comes up.
- A race pauses when its window loses the focus. Pressing ↑ or turning the knob carries on with a paused race, and letting go of a key doesn't.
- Only a mouse's main button works a control. But if the right one is pressed during a drag of the knob, the drag goes on until both are up.
- The top bar, Pause and Mute included, ignores a second finger while one is on the knob.
- The letter keys do nothing with a keyboard layout that isn't Latin.

### Walking

- The drum's speed picks the gait. A **creep** goes forward when the drum spins right, and backward when it spins left. A **pivot** turns on the spot. A **gallop** bounds ahead, and veers the way the drum spins. A **whirl** is too fast to walk. Near the edge of its band, each gait mixes with the next.
- No gait moves the machine directly. The load only throws the cabinet back and forth, and takes weight on and off its feet, and friction does the rest. That shaking is tuned for play, and isn't measured from a real machine.
- A foot has the grip of the top surface under it, spilled puddles included. The help says that tile is quickest. That's true of a gallop, but a soaking load creeps and pivots faster in a puddle.

### The loads and their water

| Load | Dry weight | Water | Sheds water | Shake | Veer |
|-|-|-|-|-|-|
| Everyday | 12 kg | 8 L | × 1 | × 1 | × 1 |
| Towels | 16 kg | 16 L | × 2 | × 0.7 | × 1 |
| Duvet | 10 kg | 10 L | × 0.5 | × 1 | × 4 |

- The machine weighs 38 kg, plus the load and its water. Shake scales how hard the load throws and twists the cabinet, and veer scales only the gallop's twist.
- The page opens on Everyday. Choosing a load or a launderette starts the race over, even if it's already chosen. Changing launderette or starting over keeps the load.
- Every soaking load has the same bands, and has water up to the middle of the porthole.
- As water spins out, every gait moves up the knob, so a gallop that's left alone can fade into a pivot. Dry towels or a dry duvet can't whirl, since the knob ends first. The knob shows no band past its end, and no name that doesn't fit its band.
- Each liter lands behind the machine as a new puddle. It lands against any wall that it meets, and can run under the furniture, out of sight. The last 0.05 liters go all at once.

### The cord and the plug

- The cord is 3 meters long. That's measured straight from the outlet to the middle of the machine, since it passes over the furniture.
- The plug moves only when the player says so, and it takes the nearest free outlet. Of two others that are equally near, it takes the first in the layout. Pulling the plug frees the machine's own outlet, so if none is nearer than that, the plug stays, at no cost.
- Moving the plug cuts the power for 0.4 seconds, however it's done.
- An outlet isn't free while a radio or an iron has it. An iron wants its outlet for five seconds in every nine, but never pulls the machine's plug.
- The outlet that the plug would move to says "Plug in here", and the plug button is lit while the race is running.
- At the end of the cord, the coach says to wait if an iron has an outlet that's nearer than every free one, the machine's own included. Then no outlet says "Plug in here", even in a pause, and the button isn't lit. Every way of moving the plug still works.

### Pressing the scene

- A tap whose middle is on the scene is a press on the scene, however wide the finger, and it works no control. The welcome and the "Paused" notice aren't part of the scene. During a race, a finger on the scene doesn't scroll or zoom the page.
- A press is on an outlet if it lands on its socket or its label, as they were last drawn, or within 22 pixels of the socket's middle. If it fits two outlets, it's on the one whose socket's middle is closer.
- A label counts only where it shows, and not where another label, the finish's arrow or the advice lies over it. A press does go through the advice to a socket.
- A press acts once, as the finger or the button goes down, even beside a finger on the knob, and only while the race is running. On the outlet that Space would take, it moves the plug. Anywhere else it does nothing, costs nothing and gives no reason, even on a green outlet that the cord would reach.
- The scene is drawn a frame behind the race. So for one frame after another outlet becomes the nearest free one, a press on "Plug in here" does nothing.

### The labels and the coach

- The machine's cabinet shows through any part of a label that covers it, the finish's included. The words stay solid.
- Once any of the finish's label is off the scene, an arrow at the scene's edge takes its place, and points at it.
- No arrow or other label hides any of "Plug in here". Where the finish's label or arrow would meet that, its socket or the advice, an arrow points at the finish from the nearest clear place. On a scene with no room for that, it stays under "Plug in here".
- The coach gives one piece of advice at a time, and explains the gait when nothing else needs saying. With a soaking load, it calls 40 rpm to under 55 "barely budging", or to under 60 for Towels, and 270 to under 290 "nearly too fast to walk". Those figures rise with the gaits.
- In a window that's at most 760 pixels wide or 520 high, the advice has its own place above the scene. Otherwise it lies over the scene, and crosses to the bottom if "Plug in here" comes under it.
- The welcome says how the chosen load drives, and the help says it of all three.

### The finish and the records

- The coins last five minutes. A run that outlasts them changes no record.
- Each race has its own best time, ghost and stars. A finished run replaces its record if it's faster or the first. A three-star run that's slower than the best is told to catch its ghost.
- The finish stays until the player presses one of its buttons, R or Escape. A press outside it does nothing, and nor does L. A finger or a mouse button that goes down before it's half a second old presses nothing there, whenever it comes up. Keys work at once.
- After Saturday Rush, the finish leads on to Quick Wash with the next load, until the Duvet's.
- The records are kept in the browser. One that names no load, as an older save's do, is Everyday's.
- A damaged record is left out, and the others are kept. If they can't be read at all, the game starts with none, and doesn't say so.
- A browser has no lock on its storage, so of two tabs that finish within a few milliseconds, one may lose its record.

### The screen and the sound

- An earned star is solid, and an unearned one is hollow. In a dark or light contrast theme, the footprints' legend and the knob's bands keep their colors, the gauges keep their bars, and the plug button keeps its light.
- A very small window, such as a phone's split screen or 400% zoom, leaves little or no scene.
- The hum and the thumps start with the race. But a browser may allow no sound until a finger has lifted, so a first race that's started by holding a finger on the knob is silent until then.
- A plug change clicks, and only crossing the line earns the tune and the bubbles. A muted race is silent.

## The code

The program is in site/src.

| Where | What it has |
|-|-|
| rules/ | The physics, the loads, the cord, the layouts and the records, with no vars or views. Start at run.stet. |
| game.stet | The race's state, and all that the player can do to it. |
| input/ | keyboard.stet says what each key does, held_keys.stet turns the knob while ↑ or ↓ is down, and pointer.stet knows where and when each press went down. |
| paint/ | All that's drawn on a canvas. A sign is a label, the finish's arrow or the advice. sign.stet stacks them, and target.stet says which outlet a press is on. colors.stet has the colors that the controls share with the canvas. |
| views/ | The markup and its styles. stage.stet films the scene, and takes the presses on it. site/style.css names the phone layouts, and says which sheets must agree on each. |
| sound.stet, words.stet | The noises, and the sentences and figures that the player reads. |

A module's tests are beside it. saved_records.tests, launderettes.tests and loads.tests each follow one subject across the whole page. The page tests share four files:

- helpers.tests opens the game, plays it and reads its figures.
- pixels.tests reads a canvas.
- palette.tests names the colors that they expect.
- twin.tests plays a race on the page and on the rules at once.

The last two, and the claims' spec functions, repeat parts of the code on purpose, so that one slip can't change both. The scripts in test/ drive the built site in Chromium, for what a page test can't give it, such as a finger's width.

The page uses Stet's look, icons, dialog, tooltips and shortcuts. The shortcuts widget hears only keys that go down, so keyboard.stet also listens for those that come up. The coach's advice isn't a toast, since it has to last as long as its cause does, and not for a set time. The loads are the look's segmented buttons and not tabs, since tabs would take ← and →, which spin the drum. The speed knob is drawn by hand, since no slider has bands that move.
