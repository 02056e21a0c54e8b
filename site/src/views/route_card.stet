// A route, and its lines for the day that's showing.
import fields
import icons { Icon }
import extra/data_table { column }
import ../desk
import ../rules/ledger { Share }
import ../rules/line { Gap }
import ../rules/route { Route }
import ../rules/run { Run }
import ../viewing
import ../wording
import ./badge { Badge }
import ./editor
import ./icon_button { IconButton }

// A route has one line at a time, so the start tells a day's lines apart.
data Row { start: Int }
Row is fields.Fields

live columns = [
  column("period", "Period", has_data: false),
  column("trip", "Round trip", has_data: false),
  column("gap", "A bus every", has_data: false),
  column("buses", "Buses", cell_class: "wrap", has_data: false),
  column("cost", "To run, a year", numeric: true, has_data: false),
  data_table.actions_column("Change or remove", width: 88),
]

pub view RouteCard(route: Route) {
  live shares = desk.shares.filter(
    share => share.run.route.name == route.name and share.run.line.period.day == viewing.day
  )
  live rows =
    @shares.map(share => Row { start: share.run.line.period.start }).sorted_by(row => row.start)
  live table = data_table.table(@rows, row => "{row.start}", @columns, is_paged: false)

  <section class="panel route color-{route.color}" aria-label="Route {route.name}">
    <div class="about">
      <h3><Badge route={route}/><span>{route.from}<br/>{route.to}</span></h3>
      <small class="muted">"{route.distance} km there and back"</small>
      <RouteButtons route={route}/>
    </div>
    if @rows.is_empty() {
      <p class="muted no-lines">"{route.name} doesn’t run {viewing.day.phrase}."</p>
    } else {
      <data_table.Table table={@table} label="Lines of {route.name}" class="lines">
        view cell(row, field) {
          share = @shares.first_where(it => it.run.line.period.start == row.start) else return
          <Cell share={share} field={field}/>
        }
      </data_table.Table>
    }
  </section>
}

view RouteButtons(route: Route) {
  fn remove() {
    lines = desk.schedule.runs.count(run => run.route == route)
    desk.remove_route(route.name)
    desk.announce("Removed route {route.name} and its {lines.with_noun("line", "lines")}.")
  }

  <div class="buttons">
    <button
      class="small"
      aria-label="Add a line to {route.name}"
      on.click={editor.open(:line(route, none))}
    >
      <Icon name={icons.plus}/>"Add a line"
    </button>
    <IconButton
      icon={icons.pencil}
      label="Change route {route.name}"
      on.click={editor.open(:route(route))}
    />
    <IconButton icon={icons.trash_2} label="Remove route {route.name}" on.click={remove()}/>
  </div>
}

view LineButtons(run: Run) {
  fn remove() {
    desk.remove_line(run)
    desk.announce("Removed {wording.line_name(run)}.")
  }

  <div class="buttons">
    <IconButton
      icon={icons.pencil}
      label="Change {wording.line_name(run)}"
      on.click={editor.open(:line(run.route, run.line))}
    />
    <IconButton icon={icons.trash_2} label="Remove {wording.line_name(run)}" on.click={remove()}/>
  </div>
}

view Cell(share: Share, field: Str) {
  run = share.run

  match field {
    "period" => <strong>{run.line.period.hours()}</strong>
    "trip" => <span>
      "{run.line.round_trip} min " <small class="muted">"+ {run.rest()} rest"</small>
    </span>
    "gap" => <GapStepper run={run}/>
    "buses" => <Buses share={share}/>
    "cost" => "{wording.pesos(share.cost)}"
    else => <LineButtons run={run}/>
  }
}

view Buses(share: Share) {
  <span class="buses">
    <strong>"{share.buses}"</strong>
    for pairing in share.pairings key pairing.stretch.start {
      " "
      <span
        class="badge success"
        tabindex="0"
        data-tip="Together, the two routes need one bus fewer."
      >
        "saves 1 with {pairing.partner.name}"
        if pairing.stretch.hours() != share.run.line.period.hours() {
          ", {pairing.stretch.hours()}"
        }
      </span>
    }
  </span>
}

view GapStepper(run: Run) {
  live shorter = Gap.of(run.line.gap - 1)
  live longer = Gap.of(run.line.gap + 1)

  <span class="stepper">
    <button
      class="icon small"
      aria-label="Shorten the gap of {wording.line_name(run)}"
      disabled={@shorter is none}
      on.click={desk.set_gap(run, @shorter else return)}
    >
      <Icon name={icons.minus}/>
    </button>
    <strong>"{run.line.gap} min"</strong>
    <button
      class="icon small"
      aria-label="Lengthen the gap of {wording.line_name(run)}"
      disabled={@longer is none}
      on.click={desk.set_gap(run, @longer else return)}
    >
      <Icon name={icons.plus}/>
    </button>
  </span>
}
