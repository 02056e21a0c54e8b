# Price a Bus Service

What would it cost to run a bus every ten minutes? This page answers in whole buses, paid driver
hours, kilometers and pesos a year. It runs in the browser, with no server. It's written in Stet,
whose pages are experimental, and it has only been tried in Chromium.

    stet run --watch    # serves it at http://127.0.0.1:8080, and needs Node 22.15 or later
    stet test           # runs the tests, which need Chromium
    stet prove          # proves the claims
    stet release        # writes the site to site/dist

## Using it

It opens on an invented city. Change that, or choose **New** to start your own.

- **Service.** Add routes, and give each its lines: a period, a round-trip time and the gap between
  buses. Drag across the chart, or play the day, to see every bus that's out and why.
- **What if?** Price a bus every so many minutes, on any routes and days, before you adopt it.
- **No extra bus.** See the shorter gaps that the fleet can already run, and adopt one with a click.
- **Budget.** Enter your city's prices, and print the yearly budget or download it as a spreadsheet.

The browser keeps one plan. **Save a copy** and **Open** carry it as a file. Undo (Ctrl+Z) goes back
up to 200 changes, until the page is reloaded or another tab changes the plan.

## Open questions

The brief leaves these open. This is what the page does today.

- **When is a bus free?** It counts for exactly its line's period, and can then serve any route. No
  time is set aside to finish a last trip or to cross town, so a tight handover may take more buses
  on the street than it does here. Lengthen a period to allow for that.
- **What does a very short line need?** It gets the buses that would keep its frequency all day, even
  if it ends before its first bus has come round. A line of 06:30–07:00, with a round trip of 90 and
  a gap of 10, has 3 departures and is given 10 buses, each paid for that half hour.
- **What do things cost?** The starting prices are examples, and come from no real city.
- **Which language?** The page is in English, as the brief is. Its planners may want Spanish.

## The rules, and what's proved

The rules are in site/src/rules, which has no state and no views. A proof covers every input, for
calls that return. It isn't proved that nothing panics.

| Proved | Only tested |
|-|-|
| **Each route gets enough whole buses** to keep its frequency with a full rest after each round trip. The count is the trip and its rest divided by the gap, rounded up, and likewise for a pair. One fewer wouldn't do **if the line runs alone and lasts long enough for its first bus to come round, rested.** The proof stops there: a shorter line, or a pair that's together for less than its lap, may get more buses than it has departures. Rest is the chosen share of the trip, rounded up, and at least the chosen minimum. | |
| **The fleet is sized by the busiest moment.** At every minute of every kind of day, each line that's running is counted once. No minute needs more than the fleet, and some minute needs all of it. | Turning clock times into those minutes. |
| **Routes are paired only when they share a terminal and a frequency,** and the pair needs exactly one bus fewer. | That no other way of pairing saves more, against a search of every way for eight routes. Which spellings name the same terminal. |
| A route's lines never overlap, and no two routes have exactly the same name. | That a saved plan which breaks these is refused. |
| The budget charges for the whole fleet, each charge is its quantity times its price to the nearest peso, and the total is the charges plus administration. The year has 365 days. | Hours, kilometers, spares, administration and each line's share, against a budget that was worked out by hand. |
| A listed improvement offers a gap that's shorter than its lines have now. That it needs no extra bus is checked on every call, by working out the week again, and it's proved that none skips that check. | That every line which can be improved is listed, and that adopting one costs what it said. |

All that the page shows is only tested. Page tests read back its figures and lists, and measure its
drawings. The printout was checked by eye.

## Other rules that you'll notice

- There are three kinds of day, and each runs from 04:00 to 04:00. A period may pass midnight, but
  one that passes 04:00 has to be two lines. A weekday holiday gets Sunday's service.
- Times and gaps are whole minutes. A gap is at most 240 of them, and a round trip 720.
- A route also has a length, since kilometers need one. They count a whole round trip for each
  departure, and a share on top for empty running.
- A driver is paid for all the time that a bus is out, rest included, and a share on top.
- Spares, other paid time, empty running and administration are rounded up.
- Only two routes share buses at a time, and only while both lines run. Each line is credited with
  half of the bus hours that they save.
- Names are compared without regard to case, accents or extra spaces.
- "No extra bus" means that the fleet doesn't grow. More trips still cost fuel, and each improvement
  is priced by itself. One that uses parked buses goes to the next gap that divides the hour, if that
  fits, and not to the shortest that there could be.
- The moving buses are a sketch of even spacing, and not a timetable.

## Stet's parts

The page uses the starter's look, extra/data_table for every table, extra/undo, icons, uploads, and
the widgets dialog, toasts, tabs, menus, tooltips, shortcuts and combobox. It leaves these:

- data_table's grid, since a line's fields are checked and priced together, in one form.
- range_slider, since a period needs exact times, which are quicker to type.
- extra/sortable, since lines go in order of time, and the routes' order changes no total.

There's no part for charts, so those are drawn by hand.
