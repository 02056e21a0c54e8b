// The scenario that's open, with its changes and what each of them adds.
import icons { Icon }
import ../desk
import ../rules/scenario { Scenario }
import ./editor
import ./icon_button { IconButton }

pub view OpenScenario(scenario: Scenario) {
  fn remove() {
    desk.remove_scenario(scenario)
    desk.announce("Removed scenario {scenario.name}.")
  }

  <section class="panel scenario screen-only" aria-label="Scenario {scenario.name}">
    <header>
      <div class="title">
        <h2>{scenario.name}</h2>
        <IconButton
          icon={icons.pencil}
          label="Rename this scenario"
          on.click={editor.open(:scenario_name(scenario))}
        />
        <IconButton icon={icons.trash_2} label="Remove this scenario" on.click={remove()}/>
      </div>
    </header>
  </section>
}
