// The buses that are out through a day, stacked by route.
import ../desk
import ../rules/chart { Block, Step, blocks_of, percent, ticks_up_to }
import ../rules/period { clock }
import ../rules/route { Route }
import ../viewing
import ../wording
import ./badge { Badge }

// The top of the plot is the whole fleet, so the room above a block is buses that are parked.
live top = max(desk.budget.fleet, 1)
live blocks = blocks_of(desk.schedule, viewing.day)

pub view DayChart() {
  <div class="plot">
    for count in ticks_up_to(@top) {
      <span class="bus-tick" style.bottom="{percent(count, @top)}%" aria-hidden="true">
        "{count}"
      </span>
    }
    for minute in 0..=viewing.day_end by 120 {
      <span class="hour-tick" style.left="{percent(minute, viewing.day_end)}%" aria-hidden="true">
        {clock(minute)}
      </span>
    }
    <svg width="0" height="0" aria-hidden="true">
      for index, block in @blocks key index {
        <clipPath id="outline{index}" clipPathUnits="objectBoundingBox">
          <polygon points={corners_of(block)}/>
        </clipPath>
      }
    </svg>
    for index, block in @blocks key index { <Buses block={block} index={index}/> }
    <span class="fleet-line">"Fleet: {desk.budget.fleet}"</span>
    if viewing.route is some(route) { <PickedRoute route={route}/> }
    <div class="cursor" style.left="{percent(viewing.minute, viewing.day_end)}%">
      <span>"{clock(viewing.minute)} · {viewing.buses}"</span>
    </div>
    <input
      type="range"
      aria-label="Time of day"
      aria-valuetext="{clock(viewing.minute)}, {wording.buses(viewing.buses)}"
      min="0"
      max={viewing.day_end}
      step="5"
      value={viewing.minute}
      on.input={viewing.pick(value)}
    />
  </div>
}

// Its blocks may all be slivers, so they get an outline, and its name points at the largest.
view PickedRoute(route: Route) {
  live own = @blocks.filter(block => block.routes.has(route))
  live largest = @own.map(block => block.largest_step()).max_by(Step.area)

  <svg
    class="outlines color-{route.color}"
    viewBox="0 0 {viewing.day_end} {@top}"
    preserveAspectRatio="none"
    aria-hidden="true"
  >
    for index, block in @own key index {
      <polygon
        points={block.outline().map(((minute, buses)) => "{minute},{@top - buses}").join(" ")}
      />
    }
  </svg>

  step = @largest else return
  across_plot = percent(step.start + step.end, 2 * viewing.day_end)

  <span
    class="name-tag"
    style.left="{across_plot}%"
    style.bottom="{percent(step.top, @top)}%"
    style.--across="{across_plot}%"
    aria-hidden="true"
  >
    <Badge route={route}/>
  </span>
}

pub view RoutePicker() {
  <div class="row picker">
    <label>
      "Pick out a route"
      <select value={viewing.route?.name else ""} on.change={viewing.pick_route(value)}>
        <option value="">"None"</option>
        for name in desk.route_names { <option value={name}>{name}</option> }
      </select>
    </label>
    <small class="muted" role="status">
      if viewing.route is some(route) {
        if @blocks.any(block => block.routes.has(route)) {
          {route.terminals()}
        } else {
          "{route.name} doesn’t run {viewing.day.phrase}."
        }
      }
    </small>
  </div>
}

view Buses(block: Block, index: Int) {
  live bounds = block.bounds()
  live label = block.largest_step()
  live partner = block.routes[block.routes.size - 1]
  live is_muted = viewing.route is some(route) and not block.routes.has(route)

  <div
    class="block color-{block.routes[0].color} partner-{@partner.color}"
    class.paired={block.routes.size > 1}
    class.finishing={block.is_finishing}
    class.dimmed={@is_muted}
    class.countable={@top <= 70}
    style.left="{percent(@bounds.start, viewing.day_end)}%"
    style.width="{percent(@bounds.end - @bounds.start, viewing.day_end)}%"
    style.bottom="{percent(@bounds.bottom, @top)}%"
    style.height="{percent(@bounds.top - @bounds.bottom, @top)}%"
    style.clip-path="url(#outline{index})"
    style.--buses={@bounds.top - @bounds.bottom}
    aria-hidden="true"
  >
    // A large city has thousands of slivers, and their labels would only slow it down.
    if (@label.top - @label.bottom) * 40 >= @top {
      <div
        class="label"
        style.left="{across(@bounds, @label.start)}%"
        style.right="{100.0 - across(@bounds, @label.end)}%"
        style.top="{down(@bounds, @label.top)}%"
        style.bottom="{100.0 - down(@bounds, @label.bottom)}%"
      >
        <span>{block.routes.map(route => route.name).join(" + ")}</span>
      </div>
    }
  </div>
}

fn across(bounds: Step, minute: Int) -> F64 {
  percent(minute - bounds.start, bounds.end - bounds.start)
}

fn down(bounds: Step, buses: Int) -> F64 { percent(bounds.top - buses, bounds.top - bounds.bottom) }

// As shares of the block's width and height.
fn corners_of(block: Block) -> Text {
  bounds = block.bounds()
  corners = block.outline().map(((minute, buses)) => {
    "{(across(bounds, minute) / 100.0).round_to(4)},{(down(bounds, buses) / 100.0).round_to(4)}"
  })

  corners.join(" ")
}
