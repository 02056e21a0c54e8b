# Reviews

## 2027-01-08, of 91d0d0b

One bug was found, and it's of speed. No figure was found to be wrong.

### Bug: No extra bus freezes for minutes when the routes share a downtown terminal

**Input.** A plan of N routes, R0, R1 and so on, at the starting assumptions. Route i is 20 km, from
Centro to "Colonia i", and T is 40 + (i mod 80). It has six lines, each with a gap of 10: weekdays
05:30–09:00 (round trip T + 10), 09:00–16:00 (T), 16:00–19:30 (T + 10) and 19:30–23:00 (T),
Saturdays 06:00–22:00 (T), and Sundays 07:00–21:00 (T). Open it, and choose No extra bus.

**Right answer.** The lists, in seconds. README.md says that with six lines a route the search takes
about 0.4 s for 40 routes, 1.4 s for 120 and 4 s for 200, and gives no other condition. A city whose
routes all end downtown is ordinary, and a bus every ten minutes is the question in SPEC.md.

**What it did.** The page froze, with no sign of progress, for this long in Chromium:

| Routes | All from Centro | The same lines, from ten terminals ("Hub i mod 10") |
|-|-|-|
| 40 | 1.3 s | |
| 80 | 8.6 s | |
| 120 | 34 s | 1.3 s |
| 200 | **3 min 11 s** | 4.0 s |

With round trips drawn at random from about 40 to 130 minutes, 120 routes took 64 s and 200 took
**6 min 32 s**. With mixed gaps of 8 to 30 minutes as well, they took 7 s and 39 s. The owner has
accepted the search's speed as a limit, but on figures of seconds.

### For the owner to decide

Each of these follows README.md or looks deliberate, and could still hurt a planner.

- **A pair can get too few buses to run as entered.** Routes A and B, both from Centro, each make one
  school trip: weekdays 07:00–07:10, round trip 50, gap 120. The fleet is 1, though both leave at
  07:00. One would have to leave 55 minutes late, well outside its period. The sheet says only that
  departures "may need moving". With a gap of 30, the same two trips get 2 buses.
- **A listed improvement may add no trip.** With that gap of 30, No extra bus offers each line
  "30 → 28 min" and "30 → 20 min", for $0. Each still sends just its one bus.
- **What if? goes from one route to all of them when that route is renamed.** In the example, choose
  R4 ($6.53 M), rename it under Service, and come back. It prices $29.90 M, and only the Routes
  field's placeholder says "All routes". A scenario would keep the renamed route.
- **A row's own Adopt doesn't check that the plan is still the one on the screen,** as Adopt ticked
  does. With the stored example changed unheard to end R5's first line at 06:00, adopting R4,
  06:30–09:30, every 14 took the fleet from 26 to 27. That moment was forced by a script. With a real
  second tab, the page heard of the change in time.
- **Adopt ticked is refused if the rows need more buses together,** which is README.md's open
  question. Tick all met it in the example, and in every large city whose bar was read.
- The owner has already accepted these limits, and each was seen:
  - A line that runs all day, every day (round trip 45, gap 50) gets 2 buses, where 1 could run it.
  - Routes with no terminal in common, at 06:00–09:00 and 09:00–12:00 (54, gap 10), share all 6 buses.
  - A killed browser lost a change made 3 s earlier, and a reload lost an open form.
  - The version before scenarios (4c8fde8) dropped them at its first save, with no warning.

### What else was tried

All of it was on the built page, in Chromium.

- 655 random plans of two to six routes, against a model written for this review from README.md's
  rules. They had night lines, one-minute lines, gaps from 1 to 240 and their own prices. The totals,
  6,717 listed rows, 585 sets of ticks, Adopt ticked and its Undo, and 638 scenarios all agreed. No
  line that could be improved was left out, and the lines' hours added up.
- Double clicks on Adopt and Remove, Ctrl+Z, editing and reordering changes, ticks out of sight, a
  phone's width, a second tab, and coming Back to a plan that had changed.
- Files that were empty, cut short or began with a byte order mark, the same file twice, Undo after
  Open, an unreadable stored plan, and full storage, which the page reports.
- Odd numbers in the forms, and names such as `=1+1`, `1 + 2` and `__proto__`, on the screen and in
  both spreadsheets.
- A budget and a scenario of 1,200 lines on the screen, and 159 improvements printed to PDF.
