// The buses that are out through a day, stacked by route.
import ../desk
import ../rules/chart { Block, blocks_of, percent, ticks_up_to }
import ../rules/period { clock }
import ../viewing
import ../wording

// The top of the plot is the whole fleet, so the room above a block is buses that are parked.
live top = max(desk.budget.fleet, 1)

pub view DayChart() {
  <div class="plot">
    for count in ticks_up_to(@top) {
      <span class="bus-tick" style.bottom="{percent(count, @top)}%" aria-hidden="true">
        "{count}"
      </span>
    }
    for minute in 0..=viewing.day_end by 120 {
      <span class="hour-tick" style.left="{percent(minute, viewing.day_end)}%" aria-hidden="true">
        {clock(minute)}
      </span>
    }
    for index, block in blocks_of(viewing.spans) key index { <Buses block={block}/> }
    <span class="fleet-line">"Fleet: {desk.budget.fleet}"</span>
    <div class="cursor" style.left="{percent(viewing.minute, viewing.day_end)}%">
      <span>"{clock(viewing.minute)} · {viewing.span.buses()}"</span>
    </div>
    <input
      type="range"
      aria-label="Time of day"
      aria-valuetext="{clock(viewing.minute)}, {wording.buses(viewing.span.buses())}"
      min="0"
      max={viewing.day_end}
      step="5"
      value={viewing.minute}
      on.input={viewing.pick(value)}
    />
  </div>
}

view Buses(block: Block) {
  live circuit = block.circuit
  live partner = @circuit.second else @circuit.first

  <div
    class="block color-{@circuit.first.route.color} partner-{@partner.route.color}"
    class.paired={@circuit.second is not none}
    class.countable={@top <= 70}
    style.left="{percent(block.start, viewing.day_end)}%"
    style.width="{percent(block.end - block.start, viewing.day_end)}%"
    style.bottom="{percent(block.below, @top)}%"
    style.height="{percent(@circuit.buses, @top)}%"
    style.--buses={@circuit.buses}
    aria-hidden="true"
  >
    <span>{wording.route_names(@circuit.runs())}</span>
  </div>
}
