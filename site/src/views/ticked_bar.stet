// What the ticked rows of No extra bus add together, and the button that adopts them.
import ../desk
import ../figure { Figure }
import ../rules/budget { Difference }
import ../rules/proposal { Proposal }
import ../wording

pub view TickedBar(ticked: List<Proposal>, on.clear) {
  live proposal = Proposal.together(ticked)

  // With nothing ticked there's nothing to count.
  live adds = if ticked.is_empty() {
    Difference {}
  } else {
    @proposal.budget(desk.schedule, desk.plan.assumptions).minus(desk.budget)
  }

  fn adopt() {
    (chosen, known) = (@proposal, desk.schedule)
    lines = chosen.line_count().with_noun("line", "lines")
    desk.adopt_as_shown(
      "shorter gaps on {lines}",
      plan => chosen.adopt_within_fleet(edit plan, known),
    )
  }

  <section class="ticked-bar screen-only" aria-label="Ticked rows">
    <div class="summary" role="status">
      <dl>
        <div><dt>"Rows ticked"</dt><dd>{wording.number(ticked.size)}</dd></div>
        for figure in [Figure.paid_hours, :yearly_cost] {
          <div><dt>{figure.label}</dt><dd>{figure.added(@adds)}</dd></div>
        }
      </dl>
      if @adds.fleet > 0 {
        <p class="danger">
          "Together these need {wording.extra_buses(@adds.fleet)}. Untick some to fit the fleet of {desk.budget.fleet}."
        </p>
      }
    </div>
    <div class="row">
      <button disabled={ticked.is_empty()} on.click={on.clear()}>"Clear ticks"</button>
      <button class="primary" disabled={ticked.is_empty() or @adds.fleet > 0} on.click={adopt()}>
        "Adopt ticked"
      </button>
    </div>
  </section>
}
