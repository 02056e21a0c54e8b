// Price a Bus Service: routes and frequencies go in, and buses, hours and pesos come out.
import site
import widgets/shortcuts { Command }
import widgets/toasts
import widgets/tooltips
import ./desk
import ./views/editor { Editor }
import ./views/service { Service }
import ./views/toolbar { Toolbar }
import ./views/totals { Totals }

const config = site.Config { base: "./" }

type Shortcut = undo | redo

live commands = [
  Command { id: Shortcut.undo, label: "Undo", keys: "mod+z" },
  Command { id: Shortcut.redo, label: "Redo", keys: "mod+shift+z" },
]

view Page() {
  var listener = shortcuts.Listener()

  <div
    class="page"
    on.keydown={if @listener.press(event, @commands) is some(shortcut) { follow(shortcut) }}
  >
    <Toolbar/>
    <Totals/>
    <Service/>
    <Editor/>
    <toasts.ToastList/>
    <tooltips.Tooltips/>
  </div>
}

fn follow(shortcut: Shortcut) {
  match shortcut {
    :undo => desk.undo()
    :redo => desk.redo()
  }
}
