// Price a Bus Service: routes and frequencies go in, and buses, hours and pesos come out.
import site
import widgets/shortcuts { Command }
import widgets/tabs
import widgets/toasts
import widgets/tooltips
import ./desk
import ./views/editor { Editor }
import ./views/no_extra_bus { NoExtraBus }
import ./views/service { Service }
import ./views/toolbar { Toolbar }
import ./views/totals { Totals }

const config = site.Config { base: "./" }

table Screen   | label: Str {
  service      | "Service"
  no_extra_bus | "No extra bus"
}

var screen = Screen.service

type Shortcut = undo | redo

live commands = [
  Command { id: Shortcut.undo, label: "Undo", keys: "mod+z" },
  Command { id: Shortcut.redo, label: "Redo", keys: "mod+shift+z" },
]

view Page() {
  var listener = shortcuts.Listener()

  <div
    class="page"
    on.keydown={if @listener.press(event, @commands) is some(shortcut) { follow(shortcut) }}
  >
    <Toolbar/>
    <Totals/>
    <Screens/>
    <Editor/>
    <toasts.ToastList/>
    <tooltips.Tooltips/>
  </div>
}

view Screens() {
  <tabs.Tabs
    id="screens"
    aria-label="Screens"
    items={Screen.all}
    selected={@screen}
    on.select={@screen = value}
  >
    view label(item) { {item.label} }
  </tabs.Tabs>
  <tabs.Panel id="screens" class="screen">
    match @screen {
      :service => <Service/>
      :no_extra_bus => <NoExtraBus/>
    }
  </tabs.Panel>
}

fn follow(shortcut: Shortcut) {
  match shortcut {
    :undo => desk.undo()
    :redo => desk.redo()
  }
}
