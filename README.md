# Price a Bus Service

What would it cost to run a bus every ten minutes? This page answers in whole buses, paid driver
hours, kilometers and pesos a year. It runs in the browser, with no server. It's written in Stet,
whose pages are experimental, and it has only been tried in Chromium.

    stet run --watch     # serves it at http://127.0.0.1:8080, and needs Node 22.15 or later
    stet test            # runs the tests, which need Chromium
    stet test --scripts  # also prints a budget to PDF, and reads it back
    stet prove           # proves the claims
    stet release         # writes the site to site/dist

## Using it

It opens on an invented city. Change that, or choose **New** to start your own.

- **Service.** Add routes, and give each its lines: a period, a round-trip time and the gap between
  buses. Drag across the chart, or play the day, to see every bus that's out and why.
- **What if?** Price a bus every so many minutes, on any routes and days, before you adopt it.
- **No extra bus.** See the shorter gaps that the fleet can already run, and adopt one with a click.
- **Budget.** Enter your city's prices, and print the yearly budget or download it as a spreadsheet.

The browser keeps one plan. **Save a copy** and **Open** carry it as a file. Undo (Ctrl+Z) goes back
up to 200 changes, until the page is reloaded or another tab changes the plan. A browser that
crashes can lose its last minute of changes, and a reload loses a route's or a line's open form.

## Open questions

The brief leaves these open. This is what the page does today.

- **Should buses and hours be counted by the period, or trip by trip?** Today a bus counts for exactly
  its line's period, and can then serve any route, with no time to finish a trip or cross town. That
  can be checked by hand, but it's off at a period's edges, in the three ways below. Counting each
  trip would mend all three, but the figures would then depend on the exact timetable.
  - **The fleet can be too small.** One route runs 06:00–09:00, with a round trip of 120 and a gap of
    15, and another 09:00–12:00, with 40 and 5. They're given 9 buses, and at 09:40 they need 15.
    What if? and No extra bus count in the same way.
  - **The hours can be too few.** A line of 06:00–07:30, with a round trip of 54 and a gap of 60, is
    paid 90 minutes on the road for 108 of driving.
  - **The fleet can be too large.** A line of 06:30–07:00, with a round trip of 90 and a gap of 10,
    has 3 departures and is given 10 buses. Their 300 paid minutes are about right, so just cutting
    the buses to 3 would leave most of the driving unpaid.
- **Should No extra bus try lines together?** It tries each line, and each pair that there is now. Two
  unpaired lines from one terminal, with round trips of 35 and 40, could both go from a gap of 20 to
  17 on their 5 buses, and that isn't listed. What if? can price it.
- **How large is the city?** No extra bus holds up the page while it searches, and again after each
  Adopt. With six lines a route, that took 0.4 s for 40 routes, 4 s for 120 and 14 s for 200.
- **What do things cost?** The starting prices are examples, and come from no real city.
- **Which language?** The page is in English, as the brief is. Its planners may want Spanish.

## The rules, and what's proved

The rules are in site/src/rules, which has no state and no views. A proof covers every input, for
calls that return. It isn't proved that nothing panics.

| Proved | Where the proof stops |
|-|-|
| **Each route gets enough whole buses** to keep its frequency with a full rest after each round trip. The count is the trip and its rest divided by the gap, rounded up, and likewise for a pair. Rest is the chosen share of the trip, rounded up, and at least the chosen minimum. | It covers a line's own period, and not the handover to the next (see Open questions). |
| One bus fewer wouldn't do, **if the line runs alone and lasts long enough for its first bus to come round,** rested. | A shorter line, or a pair that's together for less than its lap, may get more buses than it has departures. |
| **The fleet is sized by the busiest moment.** At every minute of every kind of day, each line that's running is counted once. No minute is given more than the fleet, and some minute is given all of it. Clock times become the right minutes. | A trip that's still under way after its period isn't counted (see Open questions). Writing minutes back as clock times is only tested, and so are the sheet's figures for buses reused and saved. |
| **Routes are paired only when they share a terminal and a frequency,** and the pair gets exactly one bus fewer. A blank terminal is never a shared one. | That routes are paired at all, and that no other way of pairing saves more, is only tested, against a search of every way for eight routes. So is which spellings are alike, or blank. |
| **The budget is right at any prices.** Hours, kilometers, spares and administration follow the rules below. No minute is paid for twice, and the year has 365 days. Each item is charged once, at the planner's price, to the nearest peso, and the total is the charges plus administration. The rows of costs have those figures. | The hours cover the lines' periods, and may not cover their last trips. Each line's share of the budget is only tested. So is that the page hands these rules the planner's prices. |
| A route's lines never overlap. Adding, changing or removing a line or a route loses no other, and leaves the prices alone. A change to a route is accepted just if it's valid, and the route is still as the planner saw it. | That a valid line is accepted is only tested, and so is that the form passes on the route that it opened with. |
| A saved plan is refused if a name or a terminal is blank, or if two routes' names are alike, as "A" and "a" are. Adding or changing a route can't bring either about. | Numbers' limits and overlapping lines are checked each time that a plan is read. That a good plan reads back is only tested, and so is that both Open and the browser's copy go through the check. |
| **Adopt changes the chosen lines' gaps and nothing else,** all of them or none, and gives just the lines that were priced. | That the What if? screen picks the lines that were asked for is only tested. |
| A listed improvement offers a shorter gap on lines of the plan. That it needs no extra bus is checked on every call, by working out the week again. It's proved that none skips that check, and that **once it's adopted, the fleet is no larger and the cost changes by just what was listed.** | That's for the plan that it was listed for, and the page lists afresh after each change. It's only tested that every line which can be improved by itself is listed, that Adopt accepts each one, and that those in the first list add no hours. |

The rest is only tested.

- **Whole budgets** are compared with a plain version that walks through the week a minute at a
  time, on generated plans and prices. Two are worked out by hand, and one of those has Saturday
  service and none of the starting prices.
- **All that the page shows.** Page tests read back its figures, its lists and the spreadsheet, and
  measure its drawings.
- **Undo and saving,** with two tabs, and with a tab that's closed in the middle of a field.
- **The printout.** In its print styles, the budget has the sheet and nothing else, and fits the
  paper with long names and the highest prices. test/print.mjs prints 240 lines to PDF, on Letter
  and A4, and reads it back: every row is there once and whole, under its headings, in dark ink.
  Other browsers, and real printers, haven't been tried.

## Other rules that you'll notice

- There are three kinds of day, and each runs from 04:00 to 04:00. A period may pass midnight, but
  one that passes 04:00 has to be two lines. A weekday holiday gets Sunday's service.
- Times and gaps are whole minutes. A gap is at most 240 of them, and a round trip 720.
- A route also has a length, since kilometers need one. They count a whole round trip for each
  departure, and a share on top for empty running.
- A driver is paid for each bus all through its line's period, rest included, and a share on top.
- Spares, other paid time, empty running and administration are rounded up.
- Only two routes share buses at a time, and only while both lines run. Each line is credited with
  half of the bus hours that they save.
- Names are compared without regard to case, accents, extra spaces or invisible marks. One that has
  nothing else, such as a lone accent, is blank. Ñ is a letter of its own, so Peña isn't Pena.
- If the browser's own copy of a plan is refused, the page says so and opens the example. It offers
  the latest refused text as a download, until that's discarded.
- "No extra bus" means that the fleet doesn't grow. More trips still cost fuel, and each improvement
  is priced by itself. One that uses parked buses goes to the next gap that divides the hour, if that
  fits, and not to the shortest that there could be.
- The moving buses are a sketch of even spacing, and not a timetable.

## Stet's parts

The page uses the starter's look, extra/data_table for every table, extra/undo, icons, uploads, and
the widgets dialog, toasts, tabs, menus, tooltips, shortcuts and combobox. It leaves these:

- data_table's grid, since a line's fields are checked and priced together, in one form.
- range_slider, since a period needs exact times, which are quicker to type.
- extra/sortable, since lines go in order of time, and the routes' order changes no total.

There's no part for charts, so those are drawn by hand.
