# Price a Bus Service

What would it cost to run a bus every ten minutes? This page tells a city's transit planners, in
whole buses, paid driver hours, kilometers and pesos a year. It also prints a yearly budget, and
lists the shorter waits that need no extra bus. It runs in the browser, with no server.

## Start it and price a route

You need Stet, and Node 22.15 or later. Run this, and open http://127.0.0.1:8080.

    stet run --watch

A plan is made of routes, and each route has *lines*. A line gives a period of the day, the time of a
round trip, and the *gap* between buses. The page opens on an invented city, so start your own:

1. Choose **New**, then **An empty plan**, and then **Add a route**.
2. Call it `R1`, and give it `20` kilometers, with the terminals `Centro` and `Norte`. Press **Save
   route**, and the form for its first line opens.
3. Leave Weekdays ticked, and run it from `06:00` until `22:00`, with a round trip of `54` minutes
   and `20` minutes between buses. Press **Save line**.
4. Read the totals at the top. A trip and its 6 minutes of rest take an hour, so the route needs
   **3** buses. They take **13,656** paid hours and **256,032** kilometers a year, and cost
   **$7.28 M**. Under **Budget**, that's $7,280,270.
5. Choose **What if?**, which starts at a bus every 10 minutes. It says, "It would take 3 more buses,
   and $6.83 M more a year."
6. Press **Put this in the plan**. The totals become 6 buses, 27,311 hours, 512,064 kilometers and
   $14.11 M.

Each of the five screens has one job.

- **Service** has the routes and their lines. Drag across its chart, or play the day, to see every
  bus that's out and why. **Pick out a route** names that route in the chart, and mutes the rest.
- **What if?** prices any gap, on any routes, days and hours. You can adopt the answer, or keep it as
  a scenario.
- **Scenarios** prices packages of changes, and compares them with the plan and with each other. To
  reorder a change, drag its handle, or press Space and the arrows there.
- **No extra bus** lists the shorter gaps that the fleet can already run. Adopt one, or tick several.
- **Budget** takes your city's prices, and shows the year's costs. The budget and each scenario can
  be printed, or downloaded as a spreadsheet.

These commands are for working on the page.

    stet test            # runs the tests, which need Chromium
    stet test --scripts  # also reads back printed PDFs, and times No extra bus on large cities
    stet prove           # proves the claims
    stet release         # writes the site to site/dist

## What's proved, and what's only tested

The rules in this section must always hold. Their code is in site/src/rules, which has no state and
no views. A proof covers every input, but only for calls that return, so it isn't proved that nothing
panics, or how long anything takes.

### Proved

Each rule is proved, apart from what the words in italics leave out.

1. **Each line keeps its frequency.** Its buses leave and rest as "Counting buses" says below, and
   splitting it moves no departure. Its full number of buses is enough, with a full rest after each
   trip. One fewer wouldn't do, if the line lasts until its first bus is back and rested.
2. **No bus counts as free while it's on a trip or resting,** apart from what pairs save. A route
   never keeps more than one idle bus. Each line is counted once, and none is made up. *The number of
   buses that a line shows is only tested.*
3. **The fleet is just what the busiest minute needs,** counting buses still out from the night
   before. Clock times are read as the right minutes. *The time that's named as the busiest is only
   tested, and so are the sheet's figures for buses reused and saved.*
4. **Routes are paired only when they share a terminal and a frequency,** while both lines are under
   way and each route has exactly its line's full number. A route is in one pair at a time, and a
   blank terminal is never a shared one. *This is checked for each pair on every call, and what's
   proved is that no pair skips the check.*
5. **A lone trip is never paired.** Where a route's unbroken stretch of service on a day sends just
   one bus, no line of that stretch can pair.
6. **A pair gets exactly one bus fewer,** which is enough for both routes' trips and rests if their
   departures can be moved so that the buses take turns.
7. **The budget follows the rules below at any prices, and its paid hours cover every trip and its
   rest.** Each item is charged once, to the nearest peso, in a year of 365 days. The total is the
   charges plus administration, and the rows of costs have those figures. *Each line's share is only
   tested, and so is that the shares add up.*
8. **Whatever is edited or adopted, a route's lines never overlap, and the plan opens again just as
   it was saved.** No terminal is blank, no route's or scenario's name is blank or like another's,
   and no scenario chooses a route that isn't there. A saved plan that breaks any of this is refused.
   *Overlaps and numbers' limits are checked each time that a plan is read. Which names count as
   alike or blank is only tested.*
9. **Adding, changing or removing a line or a route loses no other, and leaves the prices alone.** A
   change to a route is accepted just when it's valid and the route hasn't changed meanwhile. *That a
   valid line or scenario is accepted is only tested.*
10. **Outside a change's routes, days and hours, every minute keeps its service, gap and round
    trip.** Inside them, each minute gets what the action says. A line that the action wouldn't alter
    stays whole, no two lines are merged, and the routes and prices stay as they were. *It's only
    tested that a line is cut nowhere but at the hours' edges, that Extend gives a stretch just one
    line, and that it names the routes it skips.*
11. **An adopted scenario gives exactly the totals that it showed, and its rows add up to the
    difference.** Each row is what its change adds, given those above it. Adopt removes that scenario
    and no other, or else changes nothing. Until then, a scenario leaves the routes, lines and prices
    alone.
12. **Only heavier traffic can stop a scenario being priced.** *It's only tested that it does so just
    when a round trip goes over 720 minutes, and that the page names those lines.*
13. **In a scenario, a renamed route stays chosen, and a removed one drops out for good.** A choice
    of some routes never turns into all routes.
14. **Adopting from No extra bus changes the paid hours and the cost by exactly what was priced,**
    for one row or for the ticked rows. It shortens the gaps of all their lines or of none, and
    changes nothing else. A line that's in several ticked rows gets the shortest of their gaps. *It's
    only tested that every line which can be improved by itself is listed, which list it goes in, and
    that Adopt accepts each row.*
15. **Nothing that's adopted from No extra bus makes the fleet larger.** Ticked rows are refused for
    no other reason, unless another tab has changed the plan. *This is checked on every call, for
    each row as it's listed and for the ticks as they're adopted. What's proved is that none skips
    the check, and that it agrees with counting the whole week afresh.*

### Only tested

16. **Routes that can pair do, so as to save as many buses as they can.**
17. **Splitting a line in two, with the same round trip and gap, changes no total.**
18. **What if? and a scenario's form price, adopt and save just the routes that they show.**
19. **Ticking, by itself, changes nothing in the plan.**

The page itself is only tested, as is any rule below that the proofs above don't cover. That includes
that its forms hand the rules what was entered, that every plan it opens goes through the checks, and
that it shows, prints and saves the rules' answers.

- Budgets, scenarios and ticked rows are compared with slow, plain versions, on generated plans. The
  owner's worked cases and the example above are tests too.
- Page tests read back the figures, lists and spreadsheets, and measure the drawings and the
  printouts. They take the Routes field through random steps, and try Undo and saving with two tabs.
- test/print.mjs prints long sheets to PDF, on Letter and A4. It checks that every row is there once
  and whole, under its headings, in dark ink.
- The other scripts in test/ time No extra bus on large cities. They allow twenty seconds for each,
  or ten for a release, with SITE=site/dist.

No test covers the check that another tab hasn't just changed the plan that's being adopted into.
That a tick doesn't repeat the search was only timed by hand.

## The other rules

### Plans

- There are three kinds of day, and each runs from 04:00 to 04:00. A period may pass midnight, but
  one that passes 04:00 has to be two lines. A weekday holiday gets Sunday's service.
- Times and gaps are whole minutes. A gap is at most 240 of them, and a round trip 720. A stretch of
  time leaves out its end, so a peak at 07:15–07:17 lasts two minutes.
- Names are compared without regard to case, accents, extra spaces or invisible marks. One that has
  nothing else, such as a lone accent, is blank. Ñ is a letter of its own, so Peña isn't Pena.
- The browser keeps one plan, and **Save a copy** and **Open** carry it as a file. If the browser's
  own copy is refused, the page says so and opens the example. It offers the latest refused text as a
  download, until that's discarded.
- Undo (Ctrl+Z) goes back up to 200 changes, until the page is reloaded or another tab changes the
  plan. Adopting anything is one step.
- Every price is worked out again when the plan or its prices change. Several changes together are
  counted like any plan, with pairs made afresh.

### Counting buses

- A line sends a bus as its period starts, and then one every gap, while before its end. But where a
  route's lines follow one another with no break, the next line's first bus leaves one gap after the
  route's latest departure, and never before its own period. That gap is the shorter of its own and
  that departure's. Each day's timetable starts afresh at 04:00.
- After each round trip a bus rests for the chosen share of it, rounded up, and for at least the
  chosen minimum.
- During its periods, a route has one idle bus waiting to leave, if any bus has finished resting
  after its latest departure's minute. Any other rested bus is free for any route.
- A line's *full number* is its trip and rest divided by its gap, rounded up. It shows that, or the
  most that its route has during the period, if that's fewer.
- Two lines make a pair only if they need one bus fewer when they're rounded up together. A line is
  *under way* until its period and its last rest are both over.
- Only Sunday follows Saturday, and any kind of day may follow the other two. A morning shows the
  buses from whichever night could leave the most still out at that minute.
- A route's moving buses follow its departures, and a pair's are a sketch of even spacing. A route
  that's picked out keeps its partner's stripes while it's paired. The pick isn't saved, and is
  dropped if the route is renamed.

### The budget

- Hours on the road are the minutes that buses are counted, charged to the day that they left on. A
  day is paid for all its trips and rests, if that's more. Drivers get a share on top, for other paid
  time.
- Kilometers count the route's whole length for each departure, and a share on top for empty running.
- Spares, other paid time, empty running and administration are rounded up.
- A line's share of the hours is its own trips and rests, and any waiting while it has sent its
  route's latest bus. Each route of a pair is credited with half of what they save. That goes to its
  latest line that has sent a bus and is under way, or else to the one that's paying for the wait. On
  a day that's paid for just its trips and rests, so is each line.

### Choosing routes

What if? and a scenario's form have the same Routes field.

- Leaving it chooses the route whose whole name is typed there. Any other text stays, until the field
  itself is gone from the screen.
- While it holds text, other than a blank, the page asks for that to be chosen or cleared. Until
  then, What if? shows no price and can't be adopted or kept, and the change can't be saved.
- In What if?, a renamed route stays chosen, through Undo and Redo too. One that's removed, or
  renamed in another tab, drops out, and with none left the field goes back to "All routes".

### Scenarios

A *scenario* is a named list of changes, each of which applies to the result of those above it,
starting from the current plan. A *change* has routes (all, or some), days (every day, or one kind),
hours (all day, or a period as for a line) and one of these actions, where N is any valid gap.

- **More often** turns gaps longer than N into N, and **Less often** does so for shorter ones.
- **Stop** removes the service, and the route stays.
- **Extend** gives each stretch without service a line with gap N. Its round trip is that of the
  route's latest earlier line that day, or else its next, or else its longest round trip on any day.
  A route with no lines is skipped, and the page names it.
- **Traffic** changes round trips by a whole percent, from −50 to +100, rounded up. Rest follows the
  new round trip.

These rules go for every scenario.

- It's saved with the plan and its copies, and is covered by Undo. Older saved plans open with none.
- If a change takes a round trip over 720 minutes, the scenario has no figures and no sheet, and
  can't be adopted until it's mended. That's so even if a later change would shorten the trip again.
- "All routes" includes those that are added later. A change that's left with no route alters
  nothing. It can be moved or removed, but needs a route to be edited.
- The lines that go and come compare the plan with the final result. So a line that one change alters
  and another puts back as it was is in neither list.
- A double click on a change's Remove takes just that change, even if the next is the same.

### No extra bus

- Each row is priced by itself, and its extra trips still cost fuel.
- A row goes in the first list if it takes no more buses while its route has just the number that the
  line shows. As the line starts and finishes, it may still use a bus that would have been parked.
- A row that uses parked buses goes to the next gap that divides the hour, if that fits, and not to
  the shortest that there could be.
- Each row has a tick box. **Tick all** takes in the whole of its list, and the box in a list's
  heading ticks or unticks all of it. **Clear ticks** clears both lists.
- A bar that stays in view says how many rows are ticked, and what they add in paid hours and yearly
  cost, which needn't be the rows' sum. The bar and the tick boxes aren't printed.
- **Adopt ticked** says how many lines changed. It can't be pressed with nothing ticked, or while the
  ticked rows together need a larger fleet.
- Sorting keeps the ticks. They aren't saved, and are cleared when the plan changes in any way, when
  another kind of day is chosen, and on leaving the screen.

## Limits

- The page is in English, and its starting prices come from no real city.
- Stet's pages are experimental. This one has only been tried in Chromium, and on no real printer.
- A line at 04:00 sends a bus at once, and can't pair with one that's finishing from the night
  before. So all-night service may be given more buses than it needs.
- No time is allowed for a free bus to cross town to another route.
- Nothing checks that a pair's departures can be moved. Two routes that each leave at 07:00 and 09:00
  may be given one bus between them.
- No extra bus tries only single lines, and the pairs that there are now. Ticks, What if? and
  scenarios can price several lines changing together.
- An improvement to a very short line may add no trip. One can also move the route's later
  departures, so that a later line loses a trip. The price is right, but the row says neither.
- When ticked rows need more buses, the bar says how many, but not which rows to untick.
- Adopting is refused if another tab has just changed the plan. But a row's own Adopt checks only
  that row's lines, so its price and its fleet may then be out of date.
- A line's form goes by its route's name. If another tab gives that name to a different route while
  the form is open, the line is saved there.
- The browser's storage can be full. A browser that crashes can lose its last minute of changes, and
  a reload loses an open form.
- Save a copy may give no file if the title has about 245 letters or more.
- In a file that's edited by hand, a misspelled price is passed over, and the starting one is used.
- A version of the page from before scenarios opens a plan that has some, but drops them as it saves.
- A change to a line takes 0.2 s to show for 40 routes, 0.4 s for 120, and up to 1.2 s for 200. A
  tick, or Tick all, takes under 0.1 s, even for 200.
- Scenarios are priced only on their own screen, and all of them again after each edit. With ten
  scenarios of five changes, it opens in about 0.4 s for 40 routes and 2 s for 200, and an edit takes
  0.2 s and 1.2 s to show.
- No extra bus holds up the page while it searches, and again after each Adopt. It's slower when more
  routes could pair, and when there are more rows to price. With six lines a route, the weekday lists
  take about this long.

| Routes | 40 | 120 | 200 |
|-|-|-|-|
| From ten terminals, every 10 minutes | 0.3 s | 0.5 s | 1 s |
| From ten terminals, every 60 minutes | 0.6 s | 2 s | 4 to 5 s |
| From one terminal, every 10 minutes | 0.4 s | 1.6 s | 4 to 5 s |
| From one terminal, with gaps of 8 to 30 minutes | 0.5 s | 3 s | 7 s |
| From one terminal, every 60 minutes | 1.5 s | 9 s | 31 s |
| **The slowest that was tried:** every 60 minutes, with both ends among ten terminals | 1.7 s | 12 s | 78 s |

## Stet's parts

The page uses the starter's look, extra/data_table for every table and its tick boxes,
extra/sortable for a scenario's changes, extra/undo, icons, uploads, and the widgets dialog, toasts,
tabs, menus, tooltips, shortcuts and combobox. There's no part for charts, so those are drawn by hand.

It leaves out data_table's grid, since a line's fields are checked and priced together in one form,
and range_slider, since a period's exact times are quicker to type. Nothing else is sortable, since
lines go in order of time, and the order of routes or of scenarios changes no total.
