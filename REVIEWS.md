# Reviews

## 2027-01-09, at c00ca1f

I read the rules and the page's code, and played the built site in Chromium, with a GPU in software,
by mouse, keys and emulated touch. Nothing was tried on a real phone. I tried 21 window sizes and
turning a phone, shortcuts from the slider, the menu and dialogs, 120 changes and then Undo, a drag
under a verdict, blocked storage, damaged towns and records, and a town of 899 pipes through a trial,
a reload and its record. Off the page, the keeper reached every building of towns 1 to 2,999 in both
shapes, and 249 towns were played at random, with 4,528 drags among changes of fire and weather.
Each of those reopened, and each best gave its result again. I saw no panic, no wrong figure, no
lost pipe or record, and no proved rule broken.

### Bugs

**1. On a small phone that's on its side, there's no town.**

- Input: open the page on a touch screen of 360 by 640, and turn it so that the window is 640 by 280,
  which leaves room for the browser's bars. A window of 568 by 320 does the same.
- Right: the town can be seen and played. It's the whole game, and the ticket for trials (b0603c7)
  asks that the page work "on a phone, without crowding out the town".
- Seen: the town is 0 pixels high. Only the figures and the controls show, with no message, and the
  page doesn't scroll. At 667 by 331 the town is 46 pixels high, its twelve signs are in a heap on
  top of it, and the buttons that zoom in and out are cut off. Upright at 320 by 460, it's 54 high.

**2. On a phone's first visit, a fire that's set before the town is drawn is thrown away.** It's a
small one, and needs a GPU that's slow to start. I held the browser's answer back for 5 seconds.

- Input: with nothing kept, open the page at 390 by 800, and turn the fire to 65° before the town
  appears.
- Right: the fire stays at 65°. README.md says that the fire is kept as soon as it changes. It does
  stay in a wide window, and on the phone so do pipes and a weather that are chosen at that moment.
- Seen: the page shows and stores 65°. When the town appears, the fire is back at 90° with no
  message, and it's 90° after a reload.

### For the owner to decide

**A whole circuit can still stay frozen for good, even on the keeper's pipes.** The valves follow the
8° rule, so I don't count it as a bug. But it's the harm that the rule was brought in to stop
(010c0c1), and steady weather makes it easy to meet. In the first wide town, ask the keeper until
there's nothing to add, choose Night, and give each fire five minutes of the town's time:

| Fire | The Sailors' Pool | The Rose House | The Orange House | Floors warm | Water returns at |
|-|-|-|-|-|-|
| 60° | 40° | 25° | 0° | 8 | 32° |
| 73° | 1° | 0° | 0° | 7 | 44° |
| 80° | 0° | 0° | 0° | 8 | 53° |

At 60° the advice asks for 73°, and taking it freezes two warm floors. At 80°, those three floors
held no heat at any tick of a further hour, while water came home hot enough for all of them. In a
steady blizzard they were at 0° at each fire that I tried from 50° to 80°. Is that a fair part of the
puzzle, or should every circuit get some water? If it's fair, should the advice say that a floor is
getting none?

**A drag that comes back the way it went lays nothing.** Drag from the furnace straight west into the
pool at the first wide town's edge, and straight back to the furnace. Going back rubs the stroke out,
which is deliberate, but neither the help nor README.md says so, and the page answers "Hold and drag
to lay pipe."

## 2027-01-09, a second look, at c700fed

I looked where the review above didn't, in the built site in Chromium, with a GPU in software and
emulated touch. I tried drags as a hand makes them, the same pipes laid in another order, and drags
that end off the town or are cut short by a second finger. I also tried a GPU that crashes in a trial,
no WebGPU, a window 5,120 pixels wide, larger text, full storage, Back, a mark whose work is
interrupted or whose script can't be fetched, 150 records, and reaching 40 of them by Tab and by
touch. I saw no panic, and no lost town or record. The code hasn't changed, so the bugs above stand.

Cells count east and south from (0, 0).

### Bugs

**1. A drag that turns sharply in a building leaves that building with no pipe.** The review above
met this on a drag that came back exactly the way it went. It also happens on ordinary drags, from
one building on to another.

- Input: in a new first wide town, drag from the furnace (18, 11) straight to the middle of the Rose
  House (12, 2), and straight on to the middle of the Sailors' Pool (17, 4). That's a corner of 35°.
- Right: both get pipes. README.md and the help say to drag "through the buildings that you want to
  warm".
- Seen: only the pool does, and there's no message. Going to the Nymphs' Pool (31, 18) and on to the
  Violet House (24, 16) likewise misses the pool, and lays a loop in the snow beside it. On a phone, in
  the second tall town, (11, 18), (12, 32), (18, 31), (5, 31) misses the Sailors' Pool.
- How often: off the page, I followed the advice twice in each of towns 1 to 50, in both shapes. Each
  drag went in straight lines from the furnace to the middles of the nearest unpiped steam room, pool
  and greenhouse. Of those 200 drags, 48 missed a building, or 63 if they went on to the furnace.

**2. The same pipes and fire give different results, by the order in which the pipes were laid.** So
the keeper's own pipes can earn a laurel for beating the keeper.

- Input: in the second wide town, ask the keeper until there's nothing to add, and face the blizzard
  at 90°. Remove the pipe at (15, 9), and ask the keeper twice, which puts back just the same 85
  pipes, each running the same way. Face it again.
- Right: the same result both times. README.md says that a best's "pipes and fire give just that
  result in every trial, whatever the pace, the frame rate or what was played before", and calls it
  proved that earlier play can't change a result. Neither it nor the page speaks of an order.
- Seen: 12 floors with 93,444 added, and then 11 with 93,025, as the Nymphs' Pool fails at 37°.
- The laurel: in the ninth tall town, the keeper's pipes hold 11 floors at 86°, and the mark is 12 at
  87°. Remove the pipe at (11, 15), and ask the keeper once. The same 122 pipes now hold 12 at 86°,
  and the verdict is "It's a new best, and it beats the keeper!" So the mark isn't the best that
  those pipes can do, which README.md also calls proved. The claims hold for pipes in one order.

### For the owner to decide

**On a phone, a message covers the controls for five seconds.** At 390 by 800, "The trial was called
off." lies over the fire's slider and all three pace buttons, just when a player wants another fire.
At 768 by 1024 it covers "Face the blizzard". Its × closes it. Should messages keep off the controls?

**Larger text takes the town's room, and cuts off the advice.** With the browser's font at 24 pixels,
the advice loses its third line at 390 by 800. At 320 by 640 the town is 46 pixels high, and the
figures run off both edges. A window of 683 by 330, which is a small laptop's at 200% zoom, leaves
the town 80 pixels with the usual font. Should the cure for the first review's bug 1 cover these?
