# Reviews

## 2027-01-08, a second look

Four small bugs, and six things for the owner to decide. None of the bugs loses a record. The code hasn't changed since the review below, so its bug and its questions still stand.

### What was tried

- Sound, by counting the notes that Chromium started: by keys, mouse and finger, and muted, paused and started over.
- Records: two older builds' records, an older build finishing after this one had saved, blocked storage, a killed browser, and 4 MB of records. All were kept, or the player was told. The exception is the sixth question below.
- A five-minute race, the Back button, Caps Lock, Space after a click on each kind of control, and 30, 60 and 144 frames a second.
- Phones on their side, a tablet, a window too small for any scene and then a large one, dark mode, and high contrast.
- On the rules alone, each gait with each load on each surface, soaking and dry. The machine could walk away from each of over 900 places where careless driving left it, across all fifteen races. On a 5 cm grid of each launderette, no place and outlet that a player can reach is cut off from the finish.
- Not tried: a real phone, another browser, Windows itself, a screen reader, and listening to the sound.

### Bugs

Each starts from a newly loaded page at 1280 by 800, in Quick Wash with Everyday, unless it says otherwise. Places are from the window's corner.

**1. In high contrast, a one-star finish shows three stars.**
- Input: have Chromium emulate `forced-colors: active` and a dark scheme, as a Windows contrast theme gives. Tap ↑ and then ↓, and at 10.00 hold ↑ for 1 s. Press ← and Space at 13.50, and Space at 17.00.
- Right answer: one star, since 18.46 is slower than the 15.00 that earns two.
- What it did: it showed three identical white stars, above "Finish in 15.00 for two stars." The four launderettes that were never raced showed three each too. The footprints' legend had no colors, the gauges had no bars, and the knob's bands were too dark to read, apart from the chosen one.

**2. On a phone, the finish's arrow can hide "Plug in here", and a tap on "Finish" then moves the plug.**
- Input: in Ironing Day at 390 by 800, hold ↑ for 1 s. Then press ← at 3.50, Space at 5.00, ↑ at 7.00, → at 8.00, ← at 12.00, ↑ at 13.00, → at 13.50, Space at 14.50, ← at 16.50, ↑ at 19.00, → at 20.50 and ← at 21.50. At 22.50, tap the word "Finish", at 55, 236.
- Right answer: the label can be read, since the coach is saying "Move the plug!" And a tap on "Finish" does nothing. TICKET.md counts only a socket or its label "as they're drawn at that moment", or 22 pixels round the socket, and this tap is about 38 away.
- What it did: the arrow covered half of the label for at least a second, leaving "n here". The tap moved the plug, and "Cord left" went from 0.1 m to 0.4 m.

**3. A first race that's started with the mouse is silent until the button comes up.**
- Input: press the main button on the knob, at 1144, 301, and keep it down for 4 s, as a player who's steering by the knob does.
- Right answer: the hum and the thumps, as README.md says of a race that isn't muted. Holding ↑ plays them at once, and Chromium does allow sound as soon as a mouse's button is down.
- What it did: it galloped to the end of the cord without a note. Fifteen came in the second after the button was let go.

**4. The right button can carry on a drag of the knob.**
- Input: press the main button at 1114, 301, press the right one too, let go of the main one, and move to 1204, 391.
- Right answer: the knob stays at 190, since README.md says that "only a mouse's main button works a control".
- What it did: the knob went to 303. This was in headless Chromium, where no context menu gets in the way.

### For the owner to decide

1. **Should the top bar work beside a finger on the knob?** At 390 by 800, with one finger resting on the knob, a second finger's tap on Pause or Mute does nothing, and the clock runs on. Left works that way, and Pause works by itself.
2. **Should a late tap on Right be able to skip the finish?** At 390 by 800, a first finish puts "On to Delicates" over part of Right. A tap at 315, 625, just after the finish appears, opens Delicates. The record is kept, but the finish can't be brought back.
3. **Should the help say "Tile is quickest"?** That's true of a gallop, but a puddle is quicker for a soaking load's creep and pivot. Soaking towels creep 0.32 m a second in a puddle and 0.14 on tile, at 75 rpm. They pivot 61° a second and 32°, at 145 rpm.
4. **Should the game fit a very small window?** At 360 by 400, as on a phone's split screen, the scene is about 40 pixels high. At 320 by 256, which is 1280 by 1024 zoomed to 400%, there's no scene at all. It comes back in a larger window.
5. **Should P and R work with a keyboard that isn't Latin?** With the key events of a Russian layout, they do nothing.
6. **Is the limit on two tabs still acceptable?** README.md names it, and an earlier ticket settled it. Two tabs that were made to finish different races at the same instant lost one record without a word, five times in five. At 50 ms apart, both were kept. It took making both tabs believe that they had the focus, which a player can't do.

## 2027-01-08, after "Press an outlet to plug into it"

One small bug, and three things for the owner to decide. The brief's three rules held.

### What was tried

- In Chromium, by keys, mouse and emulated touch, from 320 by 568 to 1280 by 800: a label pressed twice, presses in a pause and along the scene's edges, a key held into the help, the help under the finish, and a drag that ends off the knob.
- Ten random races, two in each launderette, that clicked "Plug in here" while a twin pressed Space. Nine stayed alike. For the tenth, see the second question below.
- Records: a dead heat, a slower run in a second tab, a reload, full storage (the player is told), and saved text that's cut short.
- On the rules alone, 60 random runs of up to five minutes, four for each race, with presses on random outlets. No foot slid within its grip, the cord stayed within 3 meters, the plug went only to the nearest free outlet, the puddles matched the liters, and the machine never froze.
- Not tried: a real phone, another browser, the sound, and two tabs that finish within milliseconds.

### Bug

**1. A tap on the very edge of the scene can turn the knob, or start, resume or abandon a race.** It takes a finger within about 3 pixels of an edge that has a control beyond it.

Each tap here is Chromium's `Input.dispatchTouchEvent`, with touch emulation on and the finger's `radiusX` and `radiusY` as given. Places are from the window's corner, and `elementFromPoint` gives the scene's canvas for each. Each is in Quick Wash with Everyday.

| Window | Before the tap | Tap | Radius | What the program did |
|-|-|-|-|-|
| 1180 by 820 | Hold ↑ for 1 s | 432, 74 | 16 | It dropped the race, and opened Delicates at 0.00. |
| 360 by 640 | Hold ↑ until the knob reads 228 | 50, 411 | 16 | The knob went from 228 to 153, and the gallop became a pivot. |
| 360 by 640 | Nothing | 140, 411 | 16 | The race started, with the knob at 226. |
| 390 by 800 | Hold ↑ for 1 s, and tap Pause | 59, 513 | 12 | The race carried on. |

The right answer each time is that nothing happens. TICKET.md says that "a press on the scene never starts or resumes a race, turns the knob or reverses the drum", and README.md that any other press on the scene "does nothing and costs nothing". At 50, 411, a mouse click or a finger of radius 12 does nothing, as it should.

### For the owner to decide

1. **Should a press work on any green outlet that the cord reaches?** This is README.md's open question, and a player can meet it. In Ironing Day at 1280 by 800, hold ↑ for 1 s. At 4.50 the machine is out of cord, and no outlet says "Plug in here". A click on the green socket ahead, by the chairs, does nothing and gives no reason. A click on the green one behind, which looks the same, moves the plug.
2. **Should a press on "Plug in here" always work?** The scene is drawn one frame behind the race. So for one frame after another outlet becomes the nearest free one, a press on the label does nothing, though Space would move the plug. It was seen once, at 10 frames a second, as the irons gave up their outlets. At 60, that frame lasts 17 ms.
3. **Should the player be told when the records can't be read?** With the last five characters cut from the saved text, the page opens with no best time and no stars, and says nothing. README.md names this gap. The text was damaged by hand, and nothing in play was seen to damage it.
