import ./helpers { a_line, a_route }
import ./line { Gap, RestRule, RoundTrip }
import ./schedule { Schedule }

// Every trip is followed by five minutes of rest. The period is long enough for every bus to leave.
fn a_run(name: Str, from: Str, to: Str, round_trip: RoundTrip, gap: Gap) -> Run {
  Run(a_route(name, from, to), a_line("06:00-22:00", round_trip, gap), RestRule { percent: 0 })
}

fn buses(runs: [Run]) -> Int { Schedule(runs).fleet() }

test "two routes of four and a half buses run on nine" {
  expect buses([a_run("A", "Zócalo", "Norte", 40, 10), a_run("B", "Sur", "zocalo", 40, 10)]) == 9
}

test "a pair doesn't save a bus by cutting the rest" {
  expect buses([a_run("A", "Centro", "Norte", 40, 10), a_run("B", "Centro", "Sur", 41, 10)]) == 10
}

test "routes with no terminal in common, or different gaps, aren't paired" {
  expect buses([a_run("A", "Centro", "Norte", 40, 10), a_run("B", "Este", "Sur", 40, 10)]) == 10
  expect buses([a_run("A", "Centro", "Norte", 36, 10), a_run("B", "Centro", "Sur", 36, 20)]) == 8
}

test "two blank terminals aren't a shared one" {
  blank = each("", " ", "\u{301}")
  expect buses([a_run("A", "", "Norte", 40, 10), a_run("B", "Sur", blank, 40, 10)]) == 10
}

test "terminals whose names are only similar aren't a shared one" {
  other = each("Sector 1", "Sector 2 Sur", "Sector", "Sector 22")
  expect buses([a_run("A", "Sector 2", "Norte", 40, 10), a_run("B", other, "Sur", 40, 10)]) == 10
}

test "Cañada and Canadá aren't one terminal" {
  expect buses([a_run("A", "Cañada", "Norte", 40, 10), a_run("B", "Canadá", "Sur", 40, 10)]) == 10
}

test "a terminal that was pasted with an invisible mark is still the same one" {
  pasted = "Centro\u{200b}"
  expect buses([a_run("A", "Centro", "Norte", 40, 10), a_run("B", pasted, "Sur", 40, 10)]) == 9
}

test "a pair in the middle of a chain doesn't block the two at its ends" {
  chain = [
    a_run("B", "2", "3", 40, 10),
    a_run("C", "3", "4", 40, 10),
    a_run("A", "1", "2", 40, 10),
    a_run("D", "4", "5", 40, 10),
  ]
  expect buses(chain) == 18
}

type Stop = Int where 0 <= it <= 4
data Sketch { from: Stop, to: Stop, round_trip: RoundTrip, is_frequent: Bool }

// Tries every way of pairing, and shares no code with the real thing.
fn fewest_buses(sketches: [Sketch]) -> Int {
  first = sketches.first() else return 0
  gap = if first.is_frequent { 10 } else { 15 }
  var fewest = (first.round_trip + 5 + gap - 1) / gap + fewest_buses(sketches[1..])
  for at in 1..sketches.size {
    other = sketches[at]
    do_meet = [first.from, first.to].any(stop => stop == other.from or stop == other.to)
    if not do_meet or other.is_frequent != first.is_frequent { continue }
    together = (first.round_trip + other.round_trip + 10 + gap - 1) / gap
    fewest = min(fewest, together + fewest_buses(sketches[1..at] + sketches[at + 1..]))
  }

  fewest
}

test "no other way of pairing takes fewer buses" (sketches: [Sketch; 8]) {
  var runs = List<Run>()
  for at, sketch in sketches {
    gap = if sketch.is_frequent { 10 } else { 15 }
    runs.push(a_run("{at}", "{sketch.from}", "{sketch.to}", sketch.round_trip, gap))
  }

  expect buses(runs) == fewest_buses(sketches)
}
