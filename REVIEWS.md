# Reviews

## 2027-01-08, after "Press an outlet to plug into it"

One small bug, and three things for the owner to decide. The brief's three rules held.

### What was tried

- In Chromium, by keys, mouse and emulated touch, from 320 by 568 to 1280 by 800: a label pressed twice, presses in a pause and along the scene's edges, a key held into the help, the help under the finish, and a drag that ends off the knob.
- Ten random races, two in each launderette, that clicked "Plug in here" while a twin pressed Space. Nine stayed alike. For the tenth, see the second question below.
- Records: a dead heat, a slower run in a second tab, a reload, full storage (the player is told), and saved text that's cut short.
- On the rules alone, 60 random runs of up to five minutes, four for each race, with presses on random outlets. No foot slid within its grip, the cord stayed within 3 meters, the plug went only to the nearest free outlet, the puddles matched the liters, and the machine never froze.
- Not tried: a real phone, another browser, the sound, and two tabs that finish within milliseconds.

### Bug

**1. A tap on the very edge of the scene can turn the knob, or start, resume or abandon a race.** It takes a finger within about 3 pixels of an edge that has a control beyond it.

Each tap here is Chromium's `Input.dispatchTouchEvent`, with touch emulation on and the finger's `radiusX` and `radiusY` as given. Places are from the window's corner, and `elementFromPoint` gives the scene's canvas for each. Each is in Quick Wash with Everyday.

| Window | Before the tap | Tap | Radius | What the program did |
|-|-|-|-|-|
| 1180 by 820 | Hold ↑ for 1 s | 432, 74 | 16 | It dropped the race, and opened Delicates at 0.00. |
| 360 by 640 | Hold ↑ until the knob reads 228 | 50, 411 | 16 | The knob went from 228 to 153, and the gallop became a pivot. |
| 360 by 640 | Nothing | 140, 411 | 16 | The race started, with the knob at 226. |
| 390 by 800 | Hold ↑ for 1 s, and tap Pause | 59, 513 | 12 | The race carried on. |

The right answer each time is that nothing happens. TICKET.md says that "a press on the scene never starts or resumes a race, turns the knob or reverses the drum", and README.md that any other press on the scene "does nothing and costs nothing". At 50, 411, a mouse click or a finger of radius 12 does nothing, as it should.

### For the owner to decide

1. **Should a press work on any green outlet that the cord reaches?** This is README.md's open question, and a player can meet it. In Ironing Day at 1280 by 800, hold ↑ for 1 s. At 4.50 the machine is out of cord, and no outlet says "Plug in here". A click on the green socket ahead, by the chairs, does nothing and gives no reason. A click on the green one behind, which looks the same, moves the plug.
2. **Should a press on "Plug in here" always work?** The scene is drawn one frame behind the race. So for one frame after another outlet becomes the nearest free one, a press on the label does nothing, though Space would move the plug. It was seen once, at 10 frames a second, as the irons gave up their outlets. At 60, that frame lasts 17 ms.
3. **Should the player be told when the records can't be read?** With the last five characters cut from the saved text, the page opens with no best time and no stars, and says nothing. README.md names this gap. The text was damaged by hand, and nothing in play was seen to damage it.
