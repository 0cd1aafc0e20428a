// The buttons that work the winches.
import icons { Icon }
import ../bench
import ../hand
import ../levers
import ../rules/readings
import ../rules/rope { Rope }
import ../rules/winch { Lever, Yard }

pub view Winches() {
  for rope in bench.rig.ropes {
    if not bench.rig.is_winch(rope.finish) { continue }
    name = bench.rig.parts[rope.finish].name()
    <div class="sheet winch" role="group" aria-label={name}>
      <div>
        <strong>{name}</strong> <Status troubles={readings.winch_troubles(rope)}/>
      </div>
      <LeverButton rope={rope} lever={:haul}><Icon name={icons.chevrons_up}/>"Haul"</LeverButton>
      <LeverButton rope={rope} lever={:pay_out}>
        <Icon name={icons.chevrons_down}/>"Pay out"
      </LeverButton>
    </div>
  }
}

view Status(troubles: [Text]) {
  <small role="status" class.trouble={not troubles.is_empty()}>
    if troubles.is_empty() { "Press and hold" } else { {troubles.join(", ")} }
  </small>
}

// The empty handler for moves makes the button hear a release that happens outside it. A key
// or a screen reader gives a click with no press or release, and that winds one yard.
view LeverButton(rope: Rope, lever: Lever, children: view()) {
  <button
    class.primary={lever == :haul}
    aria-disabled={hand.has_loose_end}
    on.pointerdown={if event.button == 0 { levers.set(rope.id, lever) }}
    on.pointermove={}
    on.pointerup={levers.set(rope.id, :hold)}
    on.pointercancel={levers.set(rope.id, :hold)}
    on.contextmenu.prevent={}
    on.click={if event.click_count == 0 { levers.set(rope.id, lever, Yard {}) }}
  >
    children()
  </button>
}
