// The page's name, the plan's title, and the buttons that act on the whole plan.
import icons { Icon }
import ../desk
import ./plan_files { PlanButtons }

pub view Toolbar() {
  <header class="toolbar screen-only">
    <h1><span class="logo"><Icon name={icons.bus_front}/></span>"Price a Bus Service"</h1>
    <input
      aria-label="Title of the plan"
      placeholder="Give this plan a title"
      value={desk.plan.title}
      on.change={desk.set_title(value.trim())}
    />
    <div class="buttons">
      <button
        class="ghost icon"
        aria-label="Undo"
        data-tip="Undo"
        disabled={not desk.can_undo}
        on.click={desk.undo()}
      >
        <Icon name={icons.undo_2}/>
      </button>
      <button
        class="ghost icon"
        aria-label="Redo"
        data-tip="Redo"
        disabled={not desk.can_redo}
        on.click={desk.redo()}
      >
        <Icon name={icons.redo_2}/>
      </button>
      <PlanButtons/>
    </div>
  </header>
}
