// Starting afresh, and carrying a plan to another computer as a file.
import browser
import icons { Icon }
import json
import uploads
import widgets/dialog
import widgets/menus { Menu, MenuItem }
import widgets/toasts
import ../desk
import ../rules/example { example_plan }
import ../rules/plan { Plan }
import ../rules/saved { read_plan }

pub view PlanButtons() {
  <Menu class="ghost">
    view label() { <Icon name={icons.file_plus}/>"New" }
    <MenuItem on.click={start_with(Plan(""))}>"An empty plan"</MenuItem>
    <MenuItem on.click={start_with(example_plan())}>"The example city"</MenuItem>
  </Menu>
  <uploads.FileButton
    class="ghost"
    accept=".json"
    multiple={false}
    on.files={for file in value { open_file(file) }}
  >
    <Icon name={icons.folder_open}/>"Open"
  </uploads.FileButton>
  <button class="ghost" on.click={download(json.encode(desk.plan), "json")}>
    <Icon name={icons.download}/>"Save a copy"
  </button>
}

// A plan that can't be read is still someone's work, and a text editor can often mend it.
pub view UnreadPlan() {
  fn download_it() {
    text = desk.unread_text() else return
    Files.download(File([text], "Unread plan.json"))
  }

  if not desk.is_unreadable and not desk.has_put_aside { return }
  <div class="alert warning screen-only" role="alert">
    <div class="row">
      if desk.is_unreadable {
        <p>"The plan that this browser kept couldn’t be read, so this is the example."</p>
      } else {
        <p>"This browser still has an earlier plan that couldn’t be read."</p>
      }
      <button class="small" on.click={download_it()}>"Download it"</button>
      if not desk.is_unreadable {
        <button class="small" on.click={discard_unread()}>"Discard it"</button>
      }
    </div>
  </div>
}

action discard_unread() {
  skip if running

  if await dialog.confirm("Discard the earlier plan?", accept: "Discard", is_destructive: true) {
    desk.discard_put_aside()
  }
}

// `part` names what's in the file, if that isn't the whole plan.
pub fn download(contents: Text, extension: Str, part: Str? = none) {
  name = part.map(it => "{desk.title} - {it}") else desk.title
  Files.download(File([contents], "{name}.{extension}"))
}

action open_file(file: File) {
  restart if running

  text = await Files.read_text(file)
  match read_plan(text else "") {
    some(plan) => start_with(plan)
    none => toasts.show("{Files.name(file)} isn’t a plan that this page can read.", kind: :error)
  }
}

// Undo doesn't outlast a reload, so it asks before it replaces anyone's own work.
action start_with(plan: Plan) {
  skip if running

  is_untouched = desk.plan == example_plan() or desk.plan == Plan("")
  if is_untouched or await agrees_to_replace() { desk.start_with(plan) }
}

fn agrees_to_replace() -> Bool {
  detail = "This browser keeps one plan. To keep this one as well, save a copy first."
  await dialog.confirm(
    "Replace your plan?",
    detail: detail,
    accept: "Replace",
    is_destructive: true,
  )
}
