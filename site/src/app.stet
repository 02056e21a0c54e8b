// Price a Bus Service: routes and frequencies go in, and buses, hours and pesos come out.
import browser
import site
import widgets/dialog
import widgets/shortcuts { Command }
import widgets/tabs
import widgets/toasts
import widgets/tooltips
import ./desk
import ./views/assumptions_form { AssumptionsForm }
import ./views/budget_sheet { BudgetSheet }
import ./views/editor { Editor }
import ./views/no_extra_bus { NoExtraBus }
import ./views/plan_files { UnreadPlan }
import ./views/scenarios { Scenarios }
import ./views/service { Service }
import ./views/toolbar { Toolbar }
import ./views/totals { Totals }
import ./views/what_if { UsualQuestion, WhatIf }

const config = site.Config { base: "./" }

table Screen   | label: Str {
  service      | "Service"
  what_if      | "What if?"
  scenarios    | "Scenarios"
  no_extra_bus | "No extra bus"
  budget       | "Budget"
}

var screen = Screen.service

type Shortcut = undo | redo

live commands = [
  Command { id: Shortcut.undo, label: "Undo", keys: "mod+z" },
  Command { id: Shortcut.redo, label: "Redo", keys: "mod+shift+z" },
]

// A title or a price is saved when its field loses the focus, which it doesn't as a page closes.
task leave_the_field_with_the_page {
  loop {
    await Window.wait_for(["beforeunload", "pagehide"])
    if document.active_element?.as<HTMLInputElement>() is some(field) { field.blur() }
  }
}

view Page() {
  var listener = shortcuts.Listener()

  <div
    class="page"
    class.has-bar={@screen is :no_extra_bus}
    on.keydown={if @listener.press(event, @commands) is some(shortcut) { follow(shortcut) }}
  >
    <Toolbar/>
    <UnreadPlan/>
    <Totals/>
    <Screens/>
    <Editor on.save_scenario={@screen = :scenarios}/>
    <dialog.ConfirmDialog/>
    <toasts.ToastList/>
    <tooltips.Tooltips/>
  </div>
}

view Screens() {
  <div class="screen-bar screen-only">
    <tabs.Tabs
      id="screens"
      aria-label="Screens"
      items={Screen.all}
      selected={@screen}
      on.select={@screen = value}
    >
      view label(item) { {item.label} }
    </tabs.Tabs>
    if @screen is :service { <UsualQuestion on.ask={@screen = :what_if}/> }
  </div>
  <tabs.Panel id="screens" class="screen">
    match @screen {
      :service => <Service/>
      :what_if => <WhatIf/>
      :scenarios => <Scenarios/>
      :no_extra_bus => <NoExtraBus/>
      :budget => <div class="budget"><BudgetSheet/><AssumptionsForm/></div>
    }
  </tabs.Panel>
}

fn follow(shortcut: Shortcut) {
  match shortcut {
    :undo => desk.undo()
    :redo => desk.redo()
  }
}
