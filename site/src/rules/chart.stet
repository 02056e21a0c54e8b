// The shapes in the chart of a day's buses.
import ./period { Day, minutes_a_day }
import ./route { Route }
import ./schedule { Schedule }
import ./workday { Workday }

// Buses from `start` to `end`, stacked from `bottom` up to `top`.
pub data Step { start: Int, end: Int, bottom: Int, top: Int }

// The buses of a route, or of a pair, for as long as they're out without a break.
pub data Block { routes: List<Route>, steps: List<Step> }

// The buses that are left from the night before go at the bottom.
pub fn blocks_of(schedule: Schedule, day: Day) -> List<Block> {
  nights = List.filled_by(minutes_a_day, minute => schedule.night_before(day, minute))
  var stack = Stack {}
  for night in day.may_follow() {
    stack.add_workday(schedule.workday(night), minutes_a_day, nights.map(it => it == night))
  }

  stack.add_workday(schedule.workday(day), 0, List.filled(minutes_a_day, true))
  stack.blocks
}

data Stack { blocks: List<Block> = [], heights: List<Int> = List.filled(minutes_a_day, 0) }

// The chart starts `offset` minutes into the workday, and shows it at the minutes that are marked.
fn Stack.add_workday(edit self, workday: Workday, offset: Size, is_shown: [Bool]) {
  for roster in workday.rosters {
    if roster.buses.size <= offset { continue }
    route = roster.route()
    pairs = workday.pairs.filter(pair => pair.has_route(route.name))
    @add([route], is_shown, minute => {
      is_paired = pairs.any(pair => pair.stretch.has(offset + minute))
      if is_paired { 0 } else { roster.buses_at(offset + minute) }
    })

    for pair in pairs {
      if pair.first.route != route { continue }
      @add([route, pair.second.route], is_shown, minute => {
        if pair.stretch.has(offset + minute) { pair.buses() } else { 0 }
      })
    }
  }
}

fn Stack.add(edit self, routes: [Route], is_shown: [Bool], buses_at: fn(Size) -> Int) {
  var steps = List<Step>()
  for minute in 0..=minutes_a_day {
    buses = if minute < minutes_a_day and is_shown[minute] { buses_at(minute) } else { 0 }
    if buses == 0 {
      if not steps.is_empty() { @blocks.push(Block { routes, steps: steps.take() }) }
      continue
    }

    (bottom, top) = (@heights[minute], @heights[minute] + buses)
    @heights[minute] = top
    if edit steps.last() is some(last) and last.bottom == bottom and last.top == top {
      last.end += 1
    } else {
      steps.push(Step { start: minute, end: minute + 1, bottom, top })
    }
  }
}

pub fn Block.bounds(self) -> Step {
  var bounds = @steps[0]
  for step in @steps {
    bounds.end = step.end
    (bounds.bottom, bounds.top) = (min(bounds.bottom, step.bottom), max(bounds.top, step.top))
  }

  bounds
}

// Its corners, as minutes and buses, along the top and then back along the bottom.
pub fn Block.outline(self) -> List<(Int, Int)> {
  @steps.flat_map(step => [(step.start, step.top), (step.end, step.top)])
    + @steps.reversed().flat_map(step => [(step.end, step.bottom), (step.start, step.bottom)])
}

// The step with the most room for a label.
pub fn Block.largest_step(self) -> Step {
  @steps.max_by(step => (step.end - step.start) * (step.top - step.bottom))
    else panic("a block has a step")
}

// Up to six round numbers from 0 to `top`, for an axis.
pub fn ticks_up_to(top: Int) -> List<Int> {
  var power = 1
  loop {
    for multiple in [1, 2, 5] {
      step = multiple * power
      if top / step <= 5 { return List.filled_by(top / step + 1, index => index * step) }
    }

    power *= 10
  }
}

expect ticks_up_to(0) == [0]
expect ticks_up_to(26) == [0, 5, 10, 15, 20, 25]
expect ticks_up_to(340) == [0, 100, 200, 300]

pub fn percent(part: Int, whole: Int) -> F64 { F64(part) * 100.0 / F64(whole) }
