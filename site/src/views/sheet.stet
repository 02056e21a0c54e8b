// What the budget's sheet and a scenario's have in common. Both are laid out to be printed.
import fields
import icons { Icon }
import extra/data_table { Column, Query }
import ../desk
import ../rules/assumptions { Assumptions }

// A screen has one main button, and `is_print_main` says whether that's Print.
pub view Sheet(
  kicker: Str,
  title: Str,
  is_print_main: Bool,
  on.download,
  children: view(),
  ...article,
) {
  <article class="panel sheet" ...>
    <header>
      <hgroup>
        <p class="kicker">{kicker}</p>
        <h2>{title}</h2>
      </hgroup>
      <div class="row screen-only">
        <button on.click={on.download()}><Icon name={icons.sheet}/>"Spreadsheet"</button>
        <button class.primary={is_print_main} on.click={Window.print()}>
          <Icon name={icons.printer}/>"Print"
        </button>
      </div>
    </header>
    children()
    <p class="muted basis">{basis(desk.plan.assumptions)}</p>
  </article>
}

// A table that's one page long, so that every row is printed. Its columns say which of them sort.
pub helper one_page<T: fields.Fields + Owned + Copy>(
  rows: List<T>,
  id_of: fn(T) -> Text,
  columns: [Column],
) {
  var sort = ""
  live query = Query { sort: @sort, page_size: max(1, rows.size) }
  pub live table = data_table.table(rows, id_of, columns, @query, on.query: @sort = value.sort)
}

// The assumptions that the tables don't show, so that a printout stands by itself.
fn basis(assumed: Assumptions) -> Text {
  "The year has {assumed.days_a_year(:weekday)} weekdays, {assumed.days_a_year(:saturday)} "
    + "Saturdays, and {assumed.days_a_year(:sunday)} Sundays and holidays. "
    + "Rest is {assumed.rest.percent}% of a round trip, and at least {assumed.rest.minimum} min. "
    + "Other paid time adds {assumed.extra_time}% to the hours, empty running adds "
    + "{assumed.empty_running}% to the kilometers, and spares add {assumed.spares}% to the fleet. "
    + "A bus is counted until it’s back and rested. It’s then free for any route, with no time "
    + "allowed for crossing town. A pair’s departures may need moving to share buses."
}
