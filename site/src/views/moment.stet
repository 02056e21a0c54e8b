// Every bus that's out at the moment under the chart's cursor, and the sum that explains it.
import icons { Icon }
import ../desk
import ../rules/circuit { Circuit, circuits_at }
import ../rules/departures { Departures }
import ../rules/period { clock }
import ../rules/track { places_at, terminals_of }
import ../viewing
import ../wording
import ./badge { Badge }

pub view MomentPanel() {
  live out = viewing.buses

  // The buses that a planner wouldn't expect come first.
  live circuits = circuits_at(desk.schedule, viewing.day, viewing.minute)
    .sorted_by(circuit => not circuit.is_finishing())
  var is_playing = false

  task play {
    run while @is_playing

    loop {
      await sleep(100ms)
      viewing.advance()
    }
  }

  <section class="panel moment" class.playing={@is_playing}>
    <header>
      <hgroup>
        <h2>"At {clock(viewing.minute)}"</h2>
        <p>"{wording.buses(@out)} out, {desk.budget.fleet - @out} parked"</p>
      </hgroup>
      <button on.click={@is_playing = not @is_playing}>
        <Icon name={if @is_playing { icons.pause } else { icons.play }}/>
        if @is_playing { "Pause" } else { "Play the day" }
      </button>
    </header>
    <ul>
      for circuit in @circuits
          key "{circuit.is_overnight()} {wording.route_names(circuit.runs())}" {
        <CircuitRow circuit={circuit}/>
      }
      if @out == 0 { <li class="muted">"Every bus is at the depot."</li> }
    </ul>
    <small class="muted">"A hollow bus is resting at its terminal."</small>
  </section>
}

view CircuitRow(circuit: Circuit) {
  <li>
    <p class="title">
      for run in circuit.runs() key run.route.name { <Badge route={run.route}/> }
      <span>
        if circuit.is_finishing() { "finishing" } else { "every {circuit.runs()[0].line.gap} min" }
      </span>
      <strong>{wording.buses(circuit.buses())}</strong>
    </p>
    <Track circuit={circuit}/>
    <p class="terminals">
      for index, terminal in terminals_of(circuit) key index { <span>{terminal}</span> }
    </p>
    <small class="muted sum">{working(circuit)}</small>
    for index, line in circuit.ended_lines() key index {
      <small class="sum still-out">{why_still_out(circuit, line)}</small>
    }
  </li>
}

view Track(circuit: Circuit) {
  <div class="track" aria-hidden="true">
    for run in circuit.runs() key run.route.name {
      <span class="road color-{run.route.color}"></span>
    }
    for place in places_at(circuit) key place.bus {
      <span class="bus {place.lane.name}" style.left="{place.across}%"></span>
    }
  </div>
}

fn working(circuit: Circuit) -> Text {
  runs = circuit.runs()
  parts = runs.map(run => "{run.line.round_trip} + {run.rest()} rest").join(" + ")
  lap = "{parts} = {runs.sum(run => run.cycle())} min."
  if runs.size == 1 {
    lap
  } else {
    "{lap} Apart, they’d take {runs.sum(run => run.buses_alone())}."
  }
}

fn why_still_out(circuit: Circuit, line: Departures) -> Text {
  busy = line.busy_at(circuit.minute)
  driving = busy.count(trip => circuit.minute < trip.leaves + line.run.line.round_trip)
  var reasons = List<Text>()
  if driving > 0 { reasons.push("{driving} finishing a trip") }
  if driving < busy.size { reasons.push("{busy.size - driving} resting") }
  when = if circuit.is_overnight() { " {circuit.day.phrase}, the night before" } else { "" }
  "Still out from {wording.line_name(line.run)}{when}: {reasons.join(" and ")}. "
    + "{if busy.size == 1 { "It’s" } else { "The last is" }} free at {clock(line.finish())}."
}
