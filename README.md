# Price a Bus Service

What would it cost to run a bus every ten minutes? This page answers in whole buses, paid driver
hours, kilometers and pesos a year. It runs in the browser, with no server. It's written in Stet,
whose pages are experimental, and it has only been tried in Chromium.

    stet run --watch     # serves it at http://127.0.0.1:8080, and needs Node 22.15 or later
    stet test            # runs the tests, which need Chromium
    stet test --scripts  # also reads back printed PDFs, and times No extra bus on large cities
    stet prove           # proves the claims
    stet release         # writes the site to site/dist

## Using it

It opens on an invented city. Change that, or choose **New** to start your own.

- **Service.** Add routes, and give each its lines: a period, a round-trip time and the gap between
  buses. Drag across the chart, or play the day, to see every bus that's out and why. **Pick out a
  route** to see it named in the chart, with the rest muted.
- **What if?** Price a bus every so many minutes, on any routes, days and hours. Then adopt it, or
  keep it as a scenario.
- **Scenarios.** Price a package of changes, compare it with the plan and with other packages, and
  print it for the council or download it as a spreadsheet. Drag a change by its handle to reorder
  it, or press Space and the arrows there.
- **No extra bus.** See the shorter gaps that the fleet can already run, and adopt one with a click.
  Or tick several, see what they add together, and adopt them at once.
- **Budget.** Enter your city's prices, and print the yearly budget or download it as a spreadsheet.

The browser keeps one plan. **Save a copy** and **Open** carry it as a file. Undo (Ctrl+Z) goes back
up to 200 changes, until the page is reloaded or another tab changes the plan.

## How buses are counted

- **Departures.** A line sends a bus as its period starts, and then one every gap, while before its
  end. But where a route's lines follow one another with no break, the next line's first bus leaves
  one gap after the route's latest departure, and never before its own period. That gap is the
  shorter of its own and that departure's. Each day's timetable starts afresh at 04:00, since the
  day before isn't always the same kind.
- **A route's buses.** At each minute, a route has every bus that's on one of its trips or resting
  after it. During its periods it has one more, waiting to leave, if any bus has finished resting
  after its latest departure's minute. Any other rested bus is free for any route.
- **A line's full number** is its trip and rest divided by its gap, rounded up. It shows that, or the
  most that its route has during the period, if that's fewer.
- **Pairs.** Two routes' lines can pair if they share a terminal and a gap, and need one bus fewer
  when rounded up together. They save it at each minute when both are under way and each route has
  exactly its line's full number. A line is under way until its period and its last rest are both
  over. A route is in one pair at a time, and pairs save as many buses as they can.
- **A lone trip** has no frequency to share. Where a route's unbroken stretch of service on a day
  sends just one bus, no line of that stretch can pair.
- **The fleet** is the busiest minute's count. Buses still out after 04:00 add to the next morning's.
  Only Sunday follows Saturday, and any kind of day may follow the other two.
- **Hours on the road** are the minutes that buses are counted, charged to the day that they left on.
  A day is never paid less than all its trips and rests.

These must always hold:

- Apart from what pairs save, no bus counts as free while it's on a trip or resting, and the fleet
  is just what the busiest minute needs.
- Paid hours cover every trip and its rest.
- A lone trip is never paired.
- Splitting a line in two, with the same round trip and gap, changes no total.

## Choosing routes

What if? and a scenario's form have the same Routes field.

- Leaving it chooses the route whose whole name is typed there. Any other text stays, until the
  field itself is gone from the screen.
- While it holds text, other than a blank, the page asks for that to be chosen or cleared. Until
  then, What if? shows no price and can't be adopted or kept, and the change can't be saved.
- In What if?, a renamed route stays chosen, through Undo and Redo too. One that's removed, or
  renamed in another tab, drops out, and with none left the field goes back to "All routes".

This must always hold:

- What if? and a scenario's form price, adopt and save just the routes that they show.

## Scenarios

A **change** has routes (all, or some), days (every day, or one kind), hours (all day, or a period
as for a line) and one action. N is any valid gap.

- **More often.** Gaps longer than N become N.
- **Less often.** Gaps shorter than N become N.
- **Stop.** The service is removed, and the route stays.
- **Extend.** Each stretch without service gets a line with gap N. Its round trip is that of the
  route's latest earlier line that day, or else its next, or else its longest round trip on any day.
  A route with no lines is skipped, and the page names it.
- **Traffic.** Round trips change by a whole percent, from −50 to +100, rounded up. Rest follows the
  new round trip.

A line is split at the hours' edges only if the action alters it. Lines are never merged.

A **scenario** is a named list of changes. Its name can't be blank, or like another scenario's.

- Each change applies to the result of those above it, starting from the current plan. The result is
  counted like any plan, with pairs made afresh. A change's row is what it adds, given those above.
- If a change takes a round trip over 720 minutes, the scenario names that line, and can't be priced
  or adopted until it's mended. That's so even if a later change would shorten the trip again.
- Scenarios are saved with the plan and its copies, covered by Undo, and repriced whenever the plan
  or its prices change. Older saved plans open with none.
- A renamed route stays chosen, and a removed one drops out for good. A change that's left with no
  route alters nothing. "All routes" includes those that are added later.
- **Adopt** puts the result in the plan and removes that scenario, as one step of Undo.

These must always hold:

- An adopted scenario gives exactly the totals that it showed, and its rows add up to the
  difference. Until then, it changes none of the plan's lines or totals.
- Outside a change's routes, days and hours, every minute keeps its service, gap and round trip.
- Whatever a scenario does, a route's lines never overlap, and the plan can be saved and opened
  again.

## Ticking improvements

- Each row of No extra bus has a tick box. **Tick all** takes in the whole of its list, and **Clear
  ticks** clears both lists.
- A line can be in several rows, alone or in a pair. It gets the shortest gap that's ticked for it.
- A bar that stays in view says how many rows are ticked, and what they add in paid hours and yearly
  cost. The result is counted like any plan, with pairs made afresh, so it needn't be the rows' sum.
- **Adopt ticked** is one step of Undo, and says how many lines changed. It can't be pressed with
  nothing ticked, or while the ticked rows together need a larger fleet.
- Sorting keeps the ticks. They're cleared when the plan changes in any way, when another kind of
  day is chosen, and on leaving the screen. They aren't saved, and ticking doesn't repeat the search.

These must always hold:

- Adopt ticked changes the paid hours and the yearly cost by exactly what the bar showed.
- It changes nothing but the gaps of ticked lines, and no gap gets longer.
- Ticking, by itself, changes nothing in the plan.
- Nothing that's adopted from No extra bus makes the fleet larger.

## Limits

- A line at 04:00 sends a bus at once, and can't pair with one that's finishing from the night
  before. So all-night service may be given more buses than it needs.
- No time is allowed for a free bus to cross town to another route.
- A pair's departures may need moving for its routes to share buses.
- The starting prices are examples, and come from no real city.
- The page is in English.
- No extra bus tries only single lines, and the pairs that there are now. Ticks, What if? and
  scenarios can price several lines changing together.
- An improvement to a very short line may add no trip. One can also move the route's later
  departures, so that a later line loses a trip. The price is right, but the row says neither.
- A row's own Adopt doesn't check that another tab hasn't just changed the plan.
- When ticked rows need more buses, the bar says how many, but not which rows to untick.
- No extra bus holds up the page while it searches, and again after each Adopt, for the times in the
  table below. A tick, or Tick all, takes under 0.1 s, even for 200 routes. A change to a line takes
  0.2 s to show for 40 routes, 0.4 s for 120, and up to 1.2 s for 200.
- Scenarios are priced only on their own screen, and all of them again after each edit. With ten
  scenarios of five changes, it opens in about 0.4 s for 40 routes and 2 s for 200, and an edit takes
  0.2 s and 1.2 s to show.
- A version of the page from before scenarios opens a plan that has some, but drops them as it saves.
- In a file that's edited by hand, a misspelled price is passed over, and the starting one is used.
- A line's form goes by its route's name. If another tab gives that name to a different route while
  the form is open, the line is saved there.
- Save a copy may give no file if the title has about 245 letters or more.
- A browser that crashes can lose its last minute of changes, and a reload loses an open form.

The weekday lists took about this long in Chromium, with six lines a route. They're slower when more
routes could pair with one another, and when there are more rows to price.

| Routes | 40 | 120 | 200 |
|-|-|-|-|
| From ten terminals, every 10 minutes | 0.3 s | 0.5 s | 1 s |
| From ten terminals, every 60 minutes | 0.6 s | 2 s | 4 to 5 s |
| From one terminal, every 10 minutes | 0.4 s | 1.6 s | 4 to 5 s |
| From one terminal, with gaps of 8 to 30 minutes | 0.5 s | 3 s | 7 s |
| From one terminal, every 60 minutes | 1.5 s | 9 s | 31 s |
| **The slowest that was tried:** every 60 minutes, with both ends among ten terminals | 1.7 s | 12 s | 78 s |

## The rules, and what's proved

The rules are in site/src/rules, which has no state and no views. A proof covers every input, for
calls that return. These gaps apply to all the rules below:

- It isn't proved that nothing panics, or how long anything takes.
- The page itself is only tested: that its forms hand the rules what the planner entered, that every
  plan it opens goes through the checks, and that it shows, prints and saves the rules' answers.
- Which names count as alike, or as blank, is only tested.
- A price holds for the plan that it was worked out on, and the page works it out again after each
  change. In case another tab has just changed the plan, Adopt ticked and a scenario's Adopt check
  that it's still the same one. No test covers that check, and a row's own Adopt doesn't make it.

Each rule is proved, except where the right-hand column says otherwise.

| Buses and the budget | Where the proof stops |
|-|-|
| **Each line keeps its frequency,** with the departures given above. Rest is the chosen share of the trip, rounded up, and at least the chosen minimum. Splitting a line moves no departure. | That splitting changes no total is only tested. |
| **Apart from what pairs save, no bus counts as free while it's on a trip or resting.** A route never keeps more than one idle bus. Each line is counted once, and none is made up. | The number of buses that a line shows is only tested. |
| **A line's full number of buses is enough** for its frequency, with a full rest after each round trip. One bus fewer wouldn't do, if the line lasts until its first bus is back and rested. | |
| **The fleet is sized by the busiest minute,** counting buses still out from the night before. No minute needs more, and some minute needs all of it. Clock times are read as the right minutes. | The time that's named as the busiest is only tested, and so are the sheet's figures for buses reused and saved. |
| **Routes are paired only when they share a terminal and a frequency,** both lines are under way, and each route has its line's full number. A lone trip is never paired, and a route is in one pair at a time. A blank terminal is never a shared one. | Apart from the rule for lone trips, which is proved outright, this is checked for each pair on every call, and it's proved that no pair skips the check. That routes are paired at all, and save as many buses as they can, is only tested. |
| **A pair gets exactly one bus fewer.** That's enough for both routes' trips and rests, if their departures can be moved so that the buses take turns. | Nothing checks that they can be moved. Two routes that each leave at 07:00 and 09:00 may be given one bus between them. |
| **The budget follows the rules on this page, at any prices, and its hours cover every trip and its rest.** That goes for hours, kilometers, spares and administration, in a year of 365 days. Each item is charged once, to the nearest peso, and the total is the charges plus administration. The rows of costs have those figures. | Each line's share of the budget is only tested, and so is that the shares add up. |

| Editing and saving | Where the proof stops |
|-|-|
| **A route's lines never overlap.** Adding, changing or removing a line or a route loses no other, and leaves the prices alone. A change to a route is accepted if it's valid and the route hasn't changed meanwhile, and is otherwise refused. | That a valid line is accepted is only tested. |
| **No route's name or terminal is blank, and no two routes' names are alike.** Editing can't bring either about, and a saved plan that has either is refused. A plan that keeps the rules opens just as it was saved. | Numbers' limits and overlapping lines are checked each time that a plan is read. That an older plan opens is only tested. The browser's storage can still be full. |

| Scenarios | Where the proof stops |
|-|-|
| **Outside a change's routes, days and hours, every minute keeps its service, gap and round trip.** Inside them, each minute gets what the action says, and Extend's lines have the round trips given above. A line that the action wouldn't alter stays whole, and no two are merged. The routes and prices stay as they were. | It's only tested that a line is cut nowhere but at the hours' edges, that Extend gives a stretch just one line, and that it names the routes it skips. |
| **An adopted scenario gives exactly the totals that it showed, and its rows add up to the difference.** Each row is what its change adds, given those above it. Adopt removes that scenario and no other, or else changes nothing. Adding, editing or removing a scenario leaves the routes, lines and prices alone. | |
| **Only heavier traffic can stop a scenario being priced.** | It's only tested that it does so just when a round trip goes over 720 minutes, and that the page names those lines. |
| **Whatever a scenario does, the plan can be saved and opened again.** No scenario's name is blank or like another's, and none chooses a route that isn't there. In a scenario, a renamed route stays chosen, a removed one drops out, and some routes never turn into all routes. | That a valid scenario is accepted is only tested. So is that What if? keeps a renamed route. |

| No extra bus | Where the proof stops |
|-|-|
| **Adopting a listed improvement changes the cost by just what was listed.** It shortens the gaps of that row's lines, all of them or none, and changes nothing else. | It's only tested that every line which can be improved by itself is listed, which list it goes in, and that Adopt accepts each one. |
| **Adopt ticked changes the paid hours and the yearly cost by exactly what was priced for the bar.** Each ticked line gets the shortest gap that's ticked for it. Nothing else changes, and no gap gets longer. Ticks are refused only if they need a larger fleet. | It's only tested that the bar prices the rows that are ticked, that ticking leaves the plan alone, when ticks are cleared, and the numbers of rows and lines. That a tick doesn't repeat the search was only timed by hand. |
| **Nothing that's adopted from No extra bus makes the fleet larger.** | This is checked on every call: for each row as it's listed, and for the ticks as they're adopted. It's proved that none skips the check, and that it agrees with counting the whole week afresh. |

The rest is only tested.

- **Whole budgets** are compared with a plain version that walks through the week a minute at a
  time, on generated plans and prices. Two are worked out by hand, and one of those has Saturday
  service and none of the starting prices. cases.tests has the owner's ten worked cases.
- **Scenarios' lines** are compared with a plain version that looks at each minute by itself, on
  generated plans and changes. forecast.tests and the page tests have the owner's eight cases.
- **Ticked rows** are compared with changing each line by hand, on generated plans and ticks.
  bundle.tests and ticked_bar.tests have the owner's seven cases.
- **The search's time.** test/large_cities.mjs has the owner's three large cities, with their
  figures, and test/kinds_of_city.mjs draws nine kinds of 60 routes. With SITE=site/dist, they allow
  a release ten seconds for each. They allow a development build twenty.
- **All that the page shows.** Page tests read back its figures, its lists and the spreadsheets,
  and measure its drawings.
- **The Routes field** is taken through drawn steps, and what's priced, adopted and saved is compared
  with what it shows. So are drawn renames, with Undo and Redo.
- **Undo and saving,** with two tabs, and with a tab that's closed in the middle of a field.
- **The printout.** In its print styles, the budget has the sheet and nothing else, and fits the
  paper with long names and the highest prices, and so does a scenario. test/print.mjs prints a
  budget of 240 lines and a scenario of 600 to PDF, on Letter and A4, and reads them back: every row
  is there once and whole, under its headings, in dark ink. Other browsers, and real printers,
  haven't been tried.

## Other rules that you'll notice

- There are three kinds of day, and each runs from 04:00 to 04:00. A period may pass midnight, but
  one that passes 04:00 has to be two lines. A weekday holiday gets Sunday's service.
- Times and gaps are whole minutes. A gap is at most 240 of them, and a round trip 720.
- A route also has a length, since kilometers need one. They count a whole round trip for each
  departure, and a share on top for empty running.
- Drivers are paid for the hours on the road, and a share on top.
- Spares, other paid time, empty running and administration are rounded up.
- A line's share of the hours is its own trips and rests, and any waiting while it has sent its
  route's latest bus. Each route of a pair is credited with half of what they save. That goes to its
  latest line that has sent a bus and is under way, or else to the one that's paying for the wait. On
  a day that's paid for just its trips and rests, so is each line.
- A stretch of time leaves out its end, so a peak at 07:15–07:17 lasts two minutes.
- A morning shows the buses from whichever night could leave the most still out at that minute.
- Names are compared without regard to case, accents, extra spaces or invisible marks. One that has
  nothing else, such as a lone accent, is blank. Ñ is a letter of its own, so Peña isn't Pena.
- If the browser's own copy of a plan is refused, the page says so and opens the example. It offers
  the latest refused text as a download, until that's discarded.
- "No extra bus" means that the fleet doesn't grow. More trips still cost fuel, and each improvement
  is priced by itself. One that uses parked buses goes to the next gap that divides the hour, if that
  fits, and not to the shortest that there could be.
- An improvement goes in No extra bus's first list if it takes no more buses while its route has
  just the number that the line shows. As the line starts and finishes, it may still use a bus that
  would have been parked.
- The box in a list's heading ticks or unticks that whole list. Tick boxes and the bar aren't printed.
- A scenario's lines that go and come compare the plan with the final result. So a line that one
  change alters and another puts back as it was is in neither list.
- A scenario that can't be priced shows no figures for any of its changes, and has no sheet.
- A double click on a change's Remove takes just that change, even if the next is the same.
- A change that's left with no route can be moved or removed, but needs a route to be edited.
- A route that's picked out keeps its partner's stripes while it's paired. The pick isn't saved, and
  is dropped if the route is renamed.
- A route's moving buses follow its departures. A pair's are a sketch of even spacing.

## Stet's parts

The page uses the starter's look, extra/data_table for every table and its tick boxes,
extra/sortable for a scenario's changes, extra/undo, icons, uploads, and the widgets dialog, toasts,
tabs, menus, tooltips, shortcuts and combobox. It leaves these:

- data_table's grid, since a line's fields are checked and priced together, in one form.
- range_slider, since a period needs exact times, which are quicker to type.
- extra/sortable for anything else, since lines go in order of time, and the order of routes or of
  scenarios changes no total.

There's no part for charts, so those are drawn by hand.
