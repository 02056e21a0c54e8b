// Starting afresh, and carrying a plan to another computer as a file.
import browser
import icons { Icon }
import json
import uploads
import widgets/dialog
import widgets/menus { Menu, MenuItem }
import widgets/toasts
import ../desk
import ../rules/example { example_plan }
import ../rules/plan { Plan, read_plan }

pub view PlanButtons() {
  <Menu class="ghost">
    view label() { <Icon name={icons.file_plus}/>"New" }
    <MenuItem on.click={start_with(Plan(""))}>"An empty plan"</MenuItem>
    <MenuItem on.click={start_with(example_plan())}>"The example city"</MenuItem>
  </Menu>
  <uploads.FileButton
    class="ghost"
    accept=".json"
    multiple={false}
    on.files={for file in value { open_file(file) }}
  >
    <Icon name={icons.folder_open}/>"Open"
  </uploads.FileButton>
  <button class="ghost" on.click={download(json.encode(desk.plan), "json")}>
    <Icon name={icons.download}/>"Save a copy"
  </button>
}

pub fn download(contents: Text, extension: Str) {
  Files.download(File([contents], "{desk.title}.{extension}"))
}

action open_file(file: File) {
  restart if running

  text = await Files.read_text(file)
  match read_plan(text else "") {
    some(plan) => start_with(plan)
    none => toasts.show("{Files.name(file)} isn’t a plan that this page can read.", kind: :error)
  }
}

// Undo doesn't outlast a reload, so it asks before it replaces anyone's own work.
action start_with(plan: Plan) {
  skip if running

  is_untouched = desk.plan == example_plan() or desk.plan == Plan("")
  if is_untouched or await agrees_to_replace() { desk.start_with(plan) }
}

fn agrees_to_replace() -> Bool {
  detail = "This browser keeps one plan. To keep this one as well, save a copy first."
  await dialog.confirm(
    "Replace your plan?",
    detail: detail,
    accept: "Replace",
    is_destructive: true,
  )
}
