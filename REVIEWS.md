# Reviews

## 2027-01-09, at c00ca1f

I read the rules and the page's code, and played the built site in Chromium, with a GPU in software,
by mouse, keys and emulated touch. Nothing was tried on a real phone. I tried 21 window sizes and
turning a phone, shortcuts from the slider, the menu and dialogs, 120 changes and then Undo, a drag
under a verdict, blocked storage, damaged towns and records, and a town of 899 pipes through a trial,
a reload and its record. Off the page, the keeper reached every building of towns 1 to 2,999 in both
shapes, and 249 towns were played at random, with 4,528 drags among changes of fire and weather.
Each of those reopened, and each best gave its result again. I saw no panic, no wrong figure, no
lost pipe or record, and no proved rule broken.

### Bugs

**1. On a small phone that's on its side, there's no town.**

- Input: open the page on a touch screen of 360 by 640, and turn it so that the window is 640 by 280,
  which leaves room for the browser's bars. A window of 568 by 320 does the same.
- Right: the town can be seen and played. It's the whole game, and the ticket for trials (b0603c7)
  asks that the page work "on a phone, without crowding out the town".
- Seen: the town is 0 pixels high. Only the figures and the controls show, with no message, and the
  page doesn't scroll. At 667 by 331 the town is 46 pixels high, its twelve signs are in a heap on
  top of it, and the buttons that zoom in and out are cut off. Upright at 320 by 460, it's 54 high.

**2. On a phone's first visit, a fire that's set before the town is drawn is thrown away.** It's a
small one, and needs a GPU that's slow to start. I held the browser's answer back for 5 seconds.

- Input: with nothing kept, open the page at 390 by 800, and turn the fire to 65° before the town
  appears.
- Right: the fire stays at 65°. README.md says that the fire is kept as soon as it changes. It does
  stay in a wide window, and on the phone so do pipes and a weather that are chosen at that moment.
- Seen: the page shows and stores 65°. When the town appears, the fire is back at 90° with no
  message, and it's 90° after a reload.

### For the owner to decide

**A whole circuit can still stay frozen for good, even on the keeper's pipes.** The valves follow the
8° rule, so I don't count it as a bug. But it's the harm that the rule was brought in to stop
(010c0c1), and steady weather makes it easy to meet. In the first wide town, ask the keeper until
there's nothing to add, choose Night, and give each fire five minutes of the town's time:

| Fire | The Sailors' Pool | The Rose House | The Orange House | Floors warm | Water returns at |
|-|-|-|-|-|-|
| 60° | 40° | 25° | 0° | 8 | 32° |
| 73° | 1° | 0° | 0° | 7 | 44° |
| 80° | 0° | 0° | 0° | 8 | 53° |

At 60° the advice asks for 73°, and taking it freezes two warm floors. At 80°, those three floors
held no heat at any tick of a further hour, while water came home hot enough for all of them. In a
steady blizzard they were at 0° at each fire that I tried from 50° to 80°. Is that a fair part of the
puzzle, or should every circuit get some water? If it's fair, should the advice say that a floor is
getting none?

**A drag that comes back the way it went lays nothing.** Drag from the furnace straight west into the
pool at the first wide town's edge, and straight back to the furnace. Going back rubs the stroke out,
which is deliberate, but neither the help nor README.md says so, and the page answers "Hold and drag
to lay pipe."
