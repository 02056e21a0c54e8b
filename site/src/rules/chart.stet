// The shapes in the chart of a day's buses.
import ./period { Day, minutes_a_day }
import ./route { Route }
import ./schedule { Schedule }
import ./workday { Workday }

// Buses from `start` to `end`, stacked from `bottom` up to `top`.
pub data Step { start: Int, end: Int, bottom: Int, top: Int }

// The buses of a route, or of a pair, for as long as they're out without a break. Buses that are
// only finishing, after their route's periods, are a block of their own.
pub data Block { routes: List<Route>, is_finishing: Bool = false, steps: List<Step> = [] }

// The buses that are left from the night before go at the bottom.
pub fn blocks_of(schedule: Schedule, day: Day) -> List<Block> {
  nights = List.filled_by(minutes_a_day, minute => schedule.night_before(day, minute))
  var stack = Stack {}
  for night in day.may_follow() {
    stack.add_workday(schedule.workday(night), minutes_a_day, nights.map(it => it == night))
  }

  stack.add_workday(schedule.workday(day), 0, List.filled(minutes_a_day, true))
  stack.blocks
}

data Stack { blocks: List<Block> = [], heights: List<Int> = List.filled(minutes_a_day, 0) }

// The chart starts `offset` minutes into the workday, and shows it at the minutes that are marked.
fn Stack.add_workday(edit self, workday: Workday, offset: Size, is_shown: [Bool]) {
  for roster in workday.rosters {
    if roster.buses.size <= offset { continue }
    route = roster.route()
    pairs = workday.pairs.filter(pair => pair.has_route(route.name))
    var alone = copy roster.buses
    for pair in pairs { alone[pair.stretch.start..pair.stretch.end].fill(0) }

    var running = List.filled(alone.size, i32(0))
    for run in roster.runs {
      for minute in run.line.period.start..run.line.period.end {
        running[minute] = replace(edit alone[minute], 0)
      }
    }

    @add(Block { routes: [route] }, running, -offset, is_shown)
    @add(Block { routes: [route], is_finishing: true }, alone, -offset, is_shown)
    for pair in pairs {
      if pair.first.route != route { continue }
      together = List.filled(pair.stretch.end - pair.stretch.start, i32(pair.buses()))
      block = Block { routes: [route, pair.second.route], is_finishing: offset > 0 }
      @add(block, together, pair.stretch.start - offset, is_shown)
    }
  }
}

// `counts` has the buses at each minute from `start`, which may be off the chart.
fn Stack.add(edit self, take block: Block, counts: [i32], start: Int, is_shown: [Bool]) {
  for minute in max(start, 0)..min(start + counts.size, minutes_a_day) {
    if counts[minute - start] == 0 or not is_shown[minute] {
      @end_block(edit block)
      continue
    }

    (bottom, top) = (@heights[minute], @heights[minute] + counts[minute - start])
    @heights[minute] = top
    if edit block.steps.last() is some(last) and last.bottom == bottom and last.top == top {
      last.end += 1
    } else {
      block.steps.push(Step { start: minute, end: minute + 1, bottom, top })
    }
  }

  @end_block(edit block)
}

fn Stack.end_block(edit self, edit block: Block) {
  if block.steps.is_empty() { return }
  @blocks.push(block)
  block.steps.clear()
}

pub fn Block.bounds(self) -> Step {
  var bounds = @steps[0]
  for step in @steps {
    bounds.end = step.end
    (bounds.bottom, bounds.top) = (min(bounds.bottom, step.bottom), max(bounds.top, step.top))
  }

  bounds
}

// Its corners, as minutes and buses, along the top and then back along the bottom.
pub fn Block.outline(self) -> List<(Int, Int)> {
  edge(@steps, step => step.top) + edge(@steps, step => step.bottom).reversed()
}

fn edge(steps: [Step], height: fn(Step) -> Int) -> List<(Int, Int)> {
  steps.chunks_by(height).flat_map(level => {
    [(level[0].start, height(level[0])), (level[level.size - 1].end, height(level[0]))]
  })
}

// The corners of a line that follows all the buses out, from the day's start to its end.
pub fn profile_of(schedule: Schedule, day: Day) -> List<(Int, Int)> {
  steps = List.filled_by(minutes_a_day, minute => {
    Step { start: minute, end: minute + 1, bottom: 0, top: schedule.buses_at(day, minute) }
  })

  edge(steps, step => step.top)
}

// The step with the most room for a label.
pub fn Block.largest_step(self) -> Step {
  @steps.max_by(Step.area) else panic("a block has a step")
}

pub fn Step.area(self) -> Int { (@end - @start) * (@top - @bottom) }

// Up to six round numbers from 0 to `top`, for an axis.
pub fn ticks_up_to(top: Int) -> List<Int> {
  var power = 1
  loop {
    for multiple in [1, 2, 5] {
      step = multiple * power
      if top / step <= 5 { return List.filled_by(top / step + 1, index => index * step) }
    }

    power *= 10
  }
}

expect ticks_up_to(0) == [0]
expect ticks_up_to(26) == [0, 5, 10, 15, 20, 25]
expect ticks_up_to(340) == [0, 100, 200, 300]

pub fn percent(part: Int, whole: Int) -> F64 { F64(part) * 100.0 / F64(whole) }
