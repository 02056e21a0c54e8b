// The plan's four totals, lit like a bus's destination sign.
import ../desk
import ../figure { Figure }
import ../wording { signed }

pub view Totals() {
  <dl class="totals" aria-label="Totals">
    for figure in Figure.all { <Total figure={figure}/> }
  </dl>
}

view Total(figure: Figure) {
  added = figure.of_difference(desk.last_difference)

  <div>
    <dt>{figure.on_sign}</dt>
    <dd class="figure">{figure.in_brief(figure.of(desk.budget))}</dd>
    if added != 0 {
      <dd class="change" class.less={added < 0} tabindex="0" data-tip="From your latest change">
        {signed(added, size => figure.in_brief(size))}
      </dd>
    }
  </div>
}
