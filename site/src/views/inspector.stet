// The settings of the part or the spring that's selected.
import icons { Icon }
import widgets/menus
import ../bench
import ../edits
import ../gestures
import ../rules/part { Part }
import ../rules/readings
import ../rules/rig { Spring }
import ../rules/shaft

pub view Inspector() {
  if bench.selection is some(:part(id)) { <PartSettings key={id} part={bench.rig.parts[id]}/> }
  for spring in bench.rig.springs {
    if bench.selection == :spring(spring.id) { <SpringSettings spring={spring}/> }
  }
}

view PartSettings(part: Part) {
  <Settings name={part.name()} state="{readings.distance(part.height())} off the ground">
    <div class="setting">
      <span>"Weight"</span>
      <input
        type="range"
        aria-label="Weight"
        min="20"
        max="1500"
        step="20"
        value={part.pounds}
        on.input={edits.set_weight(part.id, value)}
      />
      <span class="amount">{readings.pounds(F64(part.pounds))}</span>
    </div>
    if part.operator is some(operator) {
      <div class="setting">
        <span>"Bound for"</span>
        <div class="segmented" role="group" aria-label="Bound for">
          for floor in 0..=shaft.top_floor {
            <button
              class="small"
              aria-label="Floor {shaft.sign_for(floor)}"
              aria-pressed={operator.floor == floor}
              on.click={edits.send(part.id, floor)}
            >
              {shaft.sign_for(floor)}
            </button>
          }
        </div>
      </div>
    }
    <div class="last-row">
      <label>
        <input
          type="checkbox"
          role="switch"
          checked={part.mount == :pinned}
          on.change={edits.toggle_pin()}
        />
        "Pinned to the wall"
      </label>
      <KindMenu part={part}/>
    </div>
  </Settings>
}

view KindMenu(part: Part) {
  live kinds = part.kind.alternatives()

  if @kinds.is_empty() { return }
  <menus.Menu class="small">
    view label() { "Change to" <Icon name={icons.chevron_down}/> }
    for kind in @kinds {
      <menus.MenuItem on.click={gestures.change_kind(part.id, kind)}>{kind.title}</menus.MenuItem>
    }
  </menus.Menu>
}

view SpringSettings(spring: Spring) {
  <Settings name={spring.name()} state={readings.spring_state(bench.rig, spring)}>
    <div class="setting">
      <span>"Stiffness"</span>
      <input
        id="stiffness"
        type="range"
        aria-label="Stiffness"
        min="50"
        max="1000"
        step="50"
        value={spring.stiffness}
        on.input={edits.set_stiffness(spring.id, value)}
      />
      <span class="amount">"{spring.stiffness} lb/ft"</span>
    </div>
  </Settings>
}

view Settings(name: Str, state: Str, children: view()) {
  <section class="sheet inspector" aria-label="Settings">
    <header>
      <div><h2>{name}</h2><p class="muted">{state}</p></div>
      <button
        class="ghost icon"
        aria-label="Remove {name}"
        data-tip="Remove"
        on.click={edits.remove_selected()}
      >
        <Icon name={icons.trash_2}/>
      </button>
    </header>
    children()
  </section>
}
