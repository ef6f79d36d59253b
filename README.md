# The Walking Washer

A racing game in a web page. Walk a shuddering washing machine across five launderettes using only its drum, and move its plug from outlet to outlet as you go. With three loads to choose from, that makes fifteen races. You race the ghost of your best run, and the finish shows the two sets of footprints side by side.

It's written in Stet, whose pages are experimental. It has been tried only in Chromium.

    stet run --watch    # serves it at http://127.0.0.1:8080
    stet test --scripts # needs Node 22.15 or later, and Chromium
    stet prove

## How to play

| To | Keys | Pointer or finger |
|-|-|-|
| speed the drum up, or slow it down | tap or hold ↑ or ↓ | turn the knob |
| spin it left or right | ← or → | Left or Right |
| move the plug | Space | Move the plug, or press the nearest free outlet |
| choose the load | L, for the next | Everyday, Towels or Duvet |
| pause, or start over | P, or R | the top bar |

A held key turns the knob by 240 rpm a second, between 0 and 380. A press that has turned it by less than 10 rpm makes that up to 10 when the key comes up, if the race is running then. If ↑ and ↓ are both down, each is made up to 10 rpm by itself. A key that was held through starting over, or through leaving the window, isn't made up. Only a mouse's main button works a control.

The drum's speed picks the gait. A **creep** goes forward when the drum spins right, and backward when it spins left. A **pivot** turns on the spot. A **gallop** bounds ahead, and veers the way the drum spins. A **whirl** is too fast to walk. Near the edge of its band, each gait mixes with the next. As water spins out, every gait moves up the knob, so a gallop that's left alone can fade into a pivot. Each liter lands behind you as a new puddle.

| Load | Dry weight | Water | Sheds water | Shake | Veer |
|-|-|-|-|-|-|
| Everyday | 12 kg | 8 L | × 1 | × 1 | × 1 |
| Towels | 16 kg | 16 L | × 2 | × 0.7 | × 1 |
| Duvet | 10 kg | 10 L | × 0.5 | × 1 | × 4 |

The machine weighs 38 kg, plus the load and its water. Shake scales how hard the load throws and twists the cabinet, and veer scales only the gallop's twist. Every soaking load has the same bands. Dry towels or a dry duvet can't whirl, since the knob ends first. The knob shows no band past its end, and no name that doesn't fit its band.

The page opens on Everyday. Choosing a load starts the race over, and changing launderette or starting over keeps it. Each of the fifteen races has its own best time, ghost and stars, and the records from before there were loads are Everyday's. After Saturday Rush, the finish leads on to Quick Wash with the next load, until the Duvet's.

The coach gives one piece of advice at a time, and explains the gait when nothing else needs saying. With a soaking load, it calls 40 rpm to under 55 "barely budging", or to under 60 for Towels, and 270 to under 290 "nearly too fast to walk". Those figures rise with the gaits. At the end of the cord, it says if an iron has an outlet that's nearer than every free one. No outlet says "Plug in here" then, and the plug button isn't lit, though it still works. On a phone, the advice has its own place above the scene.

A press is on an outlet if it lands on its socket or its label, as they were last drawn, or within 22 pixels of the socket's middle. A label counts only where it shows, and not where another label, the finish's arrow or the advice lies over it. If a press fits two outlets, it's the one whose socket's middle is closer. It acts once, as the finger or the button goes down, and only while the race is running. If it's on the outlet that Space would take, it's the same plug change at the same cost. Any other press on the scene does nothing and costs nothing.

A tap whose middle is on the scene is a press on the scene, however wide the finger, and it works no control. The welcome and the "Paused" notice lie over the scene, and aren't part of it.

The machine's cabinet shows through any part of a label that covers it, the finish's included. The words stay solid.

While the finish's label is off the scene, an arrow at the scene's edge points at it. No arrow or other label hides any of "Plug in here". Where the finish's label or arrow would meet that, its socket or the advice, an arrow points at the finish from the nearest clear place. If "Plug in here" comes under the advice, the advice crosses to the bottom of the scene.

A finger or a mouse button that goes down before the finish is half a second old presses nothing there, whenever it comes up. Keys work at once.

An earned star is solid, and an unearned one is hollow. In a dark or light contrast theme, the footprints' legend and the knob's bands keep their colors, and the gauges keep their bars.

The hum and the thumps start with the race. But a browser may allow no sound until a finger has lifted, so a first race that's started by holding a finger on the knob is silent until then.

Moving the plug cuts the power for 0.4 seconds. The coins last five minutes. Best runs are kept in your browser, and a three-star run that's slower than the best is told to catch its ghost.

No gait moves the machine directly. The load only throws the cabinet back and forth, and takes weight on and off its feet, and friction does the rest. The strength of that shaking is tuned for play, and isn't measured from a real machine.

## Limits that a player can meet

- A press takes only the nearest free outlet. One on any other does nothing and gives no reason, even if it's green and the cord would reach it.
- The scene is drawn a frame behind the race. So for one frame after another outlet becomes the nearest free one, a press on "Plug in here" does nothing.
- If the right mouse button is pressed during a drag of the knob, the drag goes on until both buttons are up.
- The top bar, Pause and Mute included, ignores a second finger while one is on the knob.
- The help says that tile is quickest. That's true of a gallop, but a soaking load creeps and pivots faster in a puddle.
- A very small window, such as a phone's split screen or 400% zoom, leaves little or no scene.
- The letter keys, such as P and R, do nothing with a keyboard layout that isn't Latin.
- If the saved records can't be read at all, the game starts with none, and doesn't say so.
- Of two tabs that finish within a few milliseconds, one may lose its record.

## The rules, and what's proved

Each proof covers all three loads. The proofs are about the game's rules, and not the page around them, except where they say so. That the page passes your moves to the rules, adds nothing of its own, and shows and saves their answers is only tested.

**A foot slides only when the push on it beats the grip of the floor beneath it.**
- Proved: on every tick of the clock, a foot stays exactly where it was unless its push beats that grip. It's marked as sliding when the push does, and at no other time. The surface that counts is the top one under the foot, spilled puddles included. Mats and puddles cover just their own boxes and circles, to a thousandth of a millimeter. Nothing but a tick moves a foot.
- Only tested: working out the push, the weight on each foot and the grip, and which way a sliding foot goes.

**The cord never stretches past its length.**
- Proved: the middle of the machine is never more than 3 meters from its outlet. That's measured straight, since the cord passes over the furniture, and the formula for it is proved to agree with Pythagoras.
- Checked at run time: the rule holds because it's checked before every move, and a move that would break it isn't made. The same check keeps the machine out of the walls and the furniture. Each layout's starting place is checked when the layout is made.
- Only tested: where the walls and the furniture begin, that the machine bounces off them and doesn't freeze, and that the cord is drawn with its ends at most 3 meters apart, to a millimeter.

**At a plug change, the machine takes the nearest free outlet, and it always holds exactly one.**
- Proved: that rule, which outlet wins a tie, and when a radio or an iron has its outlet. The cord reaches the new outlet. A plug change leaves the machine, the floor, the clock and the footprints alone, and nothing else moves the plug.
- Proved too: the coach says to wait for an iron exactly when the machine is at the end of its cord and an iron has an outlet that's nearer than every free one, the machine's own included. No outlet is suggested then. At any other time, the one that's suggested is the one that the plug would move to.
- Only tested: what the coach counts as the end of the cord, the words that it shows, and that "Plug in here" and the button's light follow the suggestion.

**A plug change costs the same, however it's made.**
- Proved: whatever moves the plug adds one to the count. A press on the outlet that Space would take moves the plug there, and a press on any other leaves the run just as it was. If a press fits several outlets, it's on the one whose socket's middle is closest.
- Only tested: that the power goes off for 0.4 seconds, and that a press costs no more time than Space does. A race by clicks ends with the same time and tally as one by Space. Also only tested: which places fit an outlet, that they're where it's drawn, and that a press acts as it goes down, even beside a finger on the knob.

**"Plug in here" isn't hidden, and a press on a label is on the one that shows.**
- Proved: the labels and the arrow are stacked with no arrow or other kind of label over "Plug in here", and stacking drops no outlet's label. A press fits a label exactly where the label has that place and nothing above it in the stack does.
- Only tested: which label says "Plug in here", that the stack is painted in that order, that each shape in it is where it's painted, that the advice moves away, and that the arrow finds a clear place and still points at the finish. That's tested on scenes down to 190 by 192 pixels. On one with no room, the arrow stays under "Plug in here".

**A press on the scene never starts, resumes or abandons a race, turns the knob or reverses the drum.**
- Proved of the page: a press that's handed to the scene does none of those. It leaves the run alone if the race isn't running, or if the button isn't the main one. That rests on Stet's experimental model of a page's state.
- Only tested: that a tap on the scene is handed to it, and to no control. The tests tap beside every control that's near the scene, with a fine finger and a wide one, in six windows.

**The load lightens, and each liter becomes a puddle.**
- Proved: a run starts with the load that it's given, soaking, and keeps that load to its end. The water in the load never rises, or falls below zero, and the machine's mass falls by a kilogram for each liter. The floor always has one spilled puddle for each whole liter that has gone, and nothing else about it changes during a run. No spill's middle is beyond a wall.
- Only tested: each load's figures, that water does spin out and how fast, that the last liter goes too, that it lands behind the machine, that the feet then bear less, and that the gaits move up the knob.

**The finish shows the best earlier run.**
- Proved: a run's result has its time, all its footprints, and the record from before it for the same launderette and load. A finished run replaces that record if it's faster or the first, and otherwise doesn't. A run that runs out of time changes none. Entering a result loses no record, and touches no other race's. No two races share a record, and Everyday's are kept under the names that they had before there were loads.
- Checked by the compiler: nothing on the page saves anything but the end of a run and the mute button. That doesn't cover what those two save.
- Only tested: that the finish shows that result, with the right stars and verdict, and that the records are saved and read back. Also only tested: when a run has crossed the line or run out of time, where footprints are made, that the record is the right launderette's, that the ghost is the right race's and crosses the line at its recorded time, and that an early press leaves the finish alone.
- Tested too: a saved record that's damaged is left out, and the others are kept.
- Tried by hand: a new record outlasts a killed browser.
- Not guaranteed: a browser has no lock on its storage, so of two tabs that finish within a few milliseconds, one may lose its record. That's hard to do, since a race pauses when its window loses the focus.

**The stars that show are the stars that were earned, in any colors.**
- Only tested: each count of stars, by their shapes. A script also reads the screen in Chromium's dark and light forced colors, for the stars, the legend, the gauges, the bands and the plug button's light.

The proofs about distance and shapes cover places up to 100 meters each way from the room's corner. It's proved that the scene paints bubbles only for a run that has crossed the line. No proof covers anything else that's drawn, or the other controls, or says that the page can't panic.

Page tests race across all five launderettes by the keys with Everyday, and across two with Towels and one with the Duvet. Each has to save just the walk that the rules give for those keys, and leave the other records alone. Another waits for the coins to run out. Others read the canvases' pixels, for the puddles, the spray, the cord, the outlets, the porthole, the ghost, the footprints, the finish's arrow, the bubbles and the machine under "Plug in here". How each gait moves on each surface is tested too, mostly with Everyday. A simple driver earns three stars in all fifteen races, and with Everyday it ends just where and when it did before there were loads. When the coach says that the machine stands, creeps or gallops, that's tested against each load's pace on tile. Of a mouse's other buttons, the tests press only the right one.

No test can hear the browser, so the tests check only which notes are asked for. A race asks for the hum, the thumps, the plug's click and the tune, and a muted one asks for none. One whose coins run out asks for no tune. A first race asks for the hum and the thumps whether a key, the mouse or a finger starts it, and a script checks that Chromium starts those notes for the last two.

## What the brief left open

- The player says when to move the plug. It doesn't move by itself.
- Pulling the plug frees the machine's own outlet. So if no free outlet is nearer than that one, the plug stays, at no cost. Of two others that are equally near, it takes the first in the layout.
- An outlet isn't free while a radio or an iron has it. An iron wants its outlet for five seconds in every nine, but never pulls the machine's plug.
- While the coach says to wait for an iron, a press on the nearest free outlet still works, as the plug button does.
- Where the advice lies over the scene, a press goes through it to a socket. A finger on the scene doesn't scroll or zoom the page during a race.
- Pressing ↑ or turning the knob carries on with a paused race. Letting go of a key doesn't.
- The finish stays until the player presses one of its buttons, R or Escape. A press outside it does nothing, and nor does L.
- Choosing the load that's in the drum already starts over too, as choosing the same launderette does.
- The welcome says how the chosen load drives, and the help says it of all three. A full porthole has water up to its middle, with any load.
- The finish's label counts as off the scene once any of it is, and the arrow then takes its place.
- Pausing while the coach says to wait for an iron doesn't bring "Plug in here" back.
- The advice has its own place in any window that's at most 760 pixels wide or 520 high.
- Water that meets a wall lands against it. It can run under the furniture, out of sight. The last 0.05 liters go all at once.

## The code

In site/src, rules/ has the physics, the loads, the cord, the layouts and the records, with no vars or views. Start at rules/run.stet. game.stet has the state, pointer.stet knows where and when each press went down, paint/ draws on the canvas and says where the outlets can be pressed, and views/ has the markup. For a page test, twin.tests plays a race on the page and on the rules at once. The scripts in test/ drive the built site in Chromium, for what a page test can't give it, such as a finger's width.

It uses Stet's look, icons, dialog, tooltips and shortcuts. The shortcuts widget hears only presses, so keyboard.stet also listens for keys that come up, and game.stet keeps track of those that are held. The coach's advice isn't a toast, since it has to last as long as its cause does, and not for a set time. The loads are the look's segmented buttons and not tabs, since tabs would take ← and →, which spin the drum. The speed knob is drawn by hand, since no slider has bands that move.
