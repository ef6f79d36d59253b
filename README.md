# The Walking Washer

A racing game in a web page. Walk a shuddering washing machine across five launderettes using only its drum, and move its plug from outlet to outlet as you go. You race the ghost of your best run, and the finish shows the two sets of footprints side by side.

It's written in Stet, whose pages are experimental. It has been tried only in Chromium.

    stet run --watch    # serves it at http://127.0.0.1:8080
    stet test           # needs Node 22.15 or later, and Chromium
    stet prove

## How to play

| To | Keys | Pointer or finger |
|-|-|-|
| speed the drum up, or slow it down | hold ↑ or ↓ | turn the knob |
| spin it left or right | ← or → | Left or Right |
| move the plug | Space | Move the plug |
| pause, or start over | P, or R | the top bar |

The drum's speed picks the gait. A **creep** goes forward when the drum spins right, and backward when it spins left. A **pivot** turns on the spot. A **gallop** bounds ahead, and veers the way the drum spins. A **whirl** is too fast to walk at all. As water spins out, every gait moves up the knob, so a gallop that's left alone can fade into a pivot. Each liter lands behind you as a new puddle.

Moving the plug cuts the power for 0.4 seconds. The coins last five minutes. Best runs are kept in your browser.

No gait moves the machine directly. The load only throws the cabinet back and forth, and takes weight on and off its feet, and friction does the rest. The strength of that shaking is tuned for play, and isn't measured from a real machine.

## The rules, and what's proved

- **A foot slides only when the push on it beats the grip of the floor beneath it.** It's proved that, on every tick, a foot whose push doesn't beat that grip stays exactly where it was, that it's marked as sliding just when the push does, and that a plug change moves no foot. Working out the push, the weight and the grip, and whether a point is inside a mat or a puddle, is only tested. So is which way a sliding foot goes.
- **The cord never stretches past its length.** It's proved that the middle of the machine is never more than 3 meters from its outlet, measured straight, since the cord passes over the furniture. That holds because the rule is checked before every move, and a move that would break it isn't made. The same check keeps the machine out of the walls and the furniture. That it bounces off them and doesn't freeze is only tested, as is the formula for distance.
- **At a plug change, the machine takes the nearest free outlet, and it always holds exactly one.** Both are proved, and so is that the cord reaches the new outlet. When a radio or an iron wants its outlet is only tested.
- **The finish shows the best earlier run.** It's proved that the finish is given the record from before this run, that a finished run replaces it only by being faster, and that a run that runs out of time changes no record. Saving the records, and drawing them, are only tested.

The rest is only tested: how each gait moves on each surface, that a simple driver can earn three stars in every launderette, the controls, and what the page and its canvases show. No test listens to the sound, or waits five minutes for the page to say that the coins ran out.

## What the brief left open

- The player says when to move the plug. It doesn't move by itself.
- Pulling the plug frees the machine's own outlet. So if no free outlet is nearer than that one, the plug stays, at no cost. Of two others that are equally near, it takes the first in the layout.
- An outlet isn't free while a radio or an iron has it. An iron wants its outlet for five seconds in every nine, but never pulls the machine's plug.

## The code

In site/src, rules/ has the physics, the cord, the layouts and the records, with no vars or views. Start at rules/run.stet. game.stet has the state, paint/ draws on the canvas, and views/ has the markup.

It uses Stet's look, icons, dialog and shortcuts. The shortcuts widget hears only presses, so keyboard.stet also keeps track of held keys. The coach's advice isn't a toast, since it has to last as long as its cause does, and not for a set time. The speed knob is drawn by hand, since no slider has bands that move.
