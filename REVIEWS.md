# Reviews

## 2027-01-08, of 91d0d0b

One bug was found, and it's of speed. No figure was found to be wrong.

### Bug: No extra bus freezes for minutes when the routes share a downtown terminal

**Input.** A plan of N routes, R0, R1 and so on, at the starting assumptions. Route i is 20 km, from
Centro to "Colonia i", and T is 40 + (i mod 80). It has six lines, each with a gap of 10: weekdays
05:30–09:00 (round trip T + 10), 09:00–16:00 (T), 16:00–19:30 (T + 10) and 19:30–23:00 (T),
Saturdays 06:00–22:00 (T), and Sundays 07:00–21:00 (T). Open it, and choose No extra bus.

**Right answer.** The lists, in seconds. README.md says that with six lines a route the search takes
about 0.4 s for 40 routes, 1.4 s for 120 and 4 s for 200, and gives no other condition. A city whose
routes all end downtown is ordinary, and a bus every ten minutes is the question in SPEC.md.

**What it did.** The page froze, with no sign of progress, for this long in Chromium:

| Routes | All from Centro | The same lines, from ten terminals ("Hub i mod 10") |
|-|-|-|
| 40 | 1.3 s | |
| 80 | 8.6 s | |
| 120 | 34 s | 1.3 s |
| 200 | **3 min 11 s** | 4.0 s |

With round trips drawn at random from about 40 to 130 minutes, 120 routes took 64 s and 200 took
**6 min 32 s**. With mixed gaps of 8 to 30 minutes as well, they took 7 s and 39 s. The owner has
accepted the search's speed as a limit, but on figures of seconds.

### For the owner to decide

Each of these follows README.md or looks deliberate, and could still hurt a planner.

- **A pair can get too few buses to run as entered.** Routes A and B, both from Centro, each make one
  school trip: weekdays 07:00–07:10, round trip 50, gap 120. The fleet is 1, though both leave at
  07:00. One would have to leave 55 minutes late, well outside its period. The sheet says only that
  departures "may need moving". With a gap of 30, the same two trips get 2 buses.
- **A listed improvement may add no trip.** With that gap of 30, No extra bus offers each line
  "30 → 28 min" and "30 → 20 min", for $0. Each still sends just its one bus.
- **What if? goes from one route to all of them when that route is renamed.** In the example, choose
  R4 ($6.53 M), rename it under Service, and come back. It prices $29.90 M, and only the Routes
  field's placeholder says "All routes". A scenario would keep the renamed route.
- **A row's own Adopt doesn't check that the plan is still the one on the screen,** as Adopt ticked
  does. With the stored example changed unheard to end R5's first line at 06:00, adopting R4,
  06:30–09:30, every 14 took the fleet from 26 to 27. That moment was forced by a script. With a real
  second tab, the page heard of the change in time.
- **Adopt ticked is refused if the rows need more buses together,** which is README.md's open
  question. Tick all met it in the example, and in every large city whose bar was read.
- The owner has already accepted these limits, and each was seen:
  - A line that runs all day, every day (round trip 45, gap 50) gets 2 buses, where 1 could run it.
  - Routes with no terminal in common, at 06:00–09:00 and 09:00–12:00 (54, gap 10), share all 6 buses.
  - A killed browser lost a change made 3 s earlier, and a reload lost an open form.
  - The version before scenarios (4c8fde8) dropped them at its first save, with no warning.

### What else was tried

All of it was on the built page, in Chromium.

- 655 random plans of two to six routes, against a model written for this review from README.md's
  rules. They had night lines, one-minute lines, gaps from 1 to 240 and their own prices. The totals,
  6,717 listed rows, 585 sets of ticks, Adopt ticked and its Undo, and 638 scenarios all agreed. No
  line that could be improved was left out, and the lines' hours added up.
- Double clicks on Adopt and Remove, Ctrl+Z, editing and reordering changes, ticks out of sight, a
  phone's width, a second tab, and coming Back to a plan that had changed.
- Files that were empty, cut short or began with a byte order mark, the same file twice, Undo after
  Open, an unreadable stored plan, and full storage, which the page reports.
- Odd numbers in the forms, and names such as `=1+1`, `1 + 2` and `__proto__`, on the screen and in
  both spreadsheets.
- A budget and a scenario of 1,200 lines on the screen, and 159 improvements printed to PDF.

## 2027-01-08, second review, of a7027ac

This looked where the review above didn't. Two bugs were found, both in the page's controls. The
counting held. The code hasn't changed since that review, so its bug is still open too.

### Bug: What if? shows one route's name, and prices every route

**Input.** In the example city, choose What if?. Click Routes, type `R4`, and press Tab or click
elsewhere, without pressing Enter or clicking the suggestion.

**Right answer.** R4's price, which is 2 more buses and $6.53 M a year, on 4 lines. Failing that, a
screen that doesn't say R4, or that says it hasn't been chosen. This is the question that SPEC.md
says planners are asked, and typing a value and moving on is how the page's prices are entered.

**What it did.** The field goes on reading "R4", in ordinary dark text, and "All routes" is gone. The
answer under it is the whole city's: **10 more buses, and $29.90 M more a year**. There's no warning,
and the only clue is "on 21 lines". The field still reads "R4" after choosing another gap or day.
A route that doesn't exist, such as `R99`, gets the same answer.

- **Put this in the plan** then changes all five routes, to 37 buses and $78.29 M, with "R4" still
  in the field. Undo is offered.
- **Keep as a scenario** saves a change "on all routes".
- A scenario's form drops a typed route too: with R1 chosen and `R2` typed, it saves R1 alone. There
  the sentence above Save does name just R1.

### Bug: a double click on Remove takes two changes, if they're the same

**Input.** In the example city, make a scenario with Traffic, 10%, twice. It takes 5 more buses and
$5.27 M. Double-click the first change's Remove.

**Right answer.** One change is left. That's what the same double click does when the second change
is 11%, and the page says "Removed a change".

**What it did.** Both went, under one such message. **Undo that** brought back only one, which left
the scenario at 3 more buses and $2.65 M.

### More on the slow search

It doesn't need a single terminal. The first review's 200 routes, from its ten terminals but with
every gap 60, froze No extra bus for **43 s**. With its gap of 10 they took 6 s in the same run.
README.md gives 4 s for both.

### For the owner to decide

- **An improvement can take a trip from a later line.** In the example, adopt R4, 09:30–17:00, every
  21. R4's 17:00–21:30 line goes from 14 trips to 13 (58,247 km to 54,087), and by README.md's rule
  for departures its last bus leaves at 21:11 and not 21:20. The price is right, but the row doesn't
  say that a trip goes.
- **A misspelled price in a file is passed over.** A plan edited by hand to have `"wage_per_hr": 200`
  opens with no warning, at the starting $95. The page offers an unread plan as a download, which
  invites such editing.
- **A line's form follows the route's name alone.** With Add a line open on R1, a second tab renamed
  R1 to X, and then R9 to R1. The form still showed the first route's terminals, and saved the line
  on the other route.
- **Save a copy gave no file for a title of 245 letters or more.** One of 235 worked. This was in
  headless Chromium, and one with a window may say that the download failed.

### What else was tried

All of it was on the released page, in Chromium.

- The figures that README.md calls only tested, on 230 random plans, against a model written for this
  review from README.md's rules. They had night lines, 720-minute trips, 0 and 261 holidays and the
  highest prices. These all agreed: each day's peak and its time, the buses counted and drawn at
  15,794 moments, the sheet's buses reused and saved, and the buses and kilometers of 6,350 lines.
  The lines' hours, kilometers and costs added up to the budget.
- 80 plans of 10 to 16 routes with one gap among seven terminals, against trying every way to pair
  them. Each fleet agreed. Cutting every line in up to four, and shuffling the routes and lines,
  changed no row of any budget.
- Prices typed with points, commas and spaces, in browsers set to English and to four kinds of
  Spanish. Each was read rightly or refused. A price that was still being typed reached the
  spreadsheet, and outlasted a reload.
- Blocked storage, which the page reports. A slow connection, 210 changes undone and redone, Ctrl+Z
  in a dialog and in the middle of moving a change, and a phone on its side.
- 80 routes with a line for each hour. The sheets had all their 4,320 and 8,640 rows, both
  spreadsheets downloaded, and the day played and paused. No extra bus took 13 s. With 200 routes
  from one terminal, each of the other screens opened in about 4 s or less.
