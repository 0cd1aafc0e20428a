// The list of ropes, with each one's tension, its length and the wheels that it wraps.
import icons { Icon }
import ../bench
import ../edits
import ../gestures
import ../hand
import ../lengths
import ../rules/readings { yards }
import ../rules/rope { Rope, RopeEnd }
import ../rules/stock { mils_per_foot, mils_per_inch }

table Step  | label: Str | mils: Int {
  foot_less | "−1 ft"    | -mils_per_foot
  inch_less | "−1 in"    | -mils_per_inch
  inch_more | "+1 in"    | mils_per_inch
  foot_more | "+1 ft"    | mils_per_foot
}

pub view Ropes() {
  <section class="ropes" aria-label="Ropes">
    if bench.rig.ropes.is_empty() { <p class="muted">"There are no ropes yet."</p> }
    for rope in bench.rig.ropes { <RopeCard rope={rope}/> }
  </section>
}

// The newest rope is open, unless another has been chosen.
live open_rope = if bench.selection is some(:rope(id)) {
  some(id)
} else {
  bench.rig.ropes.last()?.id
}

view RopeCard(rope: Rope) {
  live is_open = @open_rope == rope.id

  <article class="sheet dye-{rope.id % 6}" class.chosen={bench.selection == :rope(rope.id)}>
    <button class="plain summary" aria-expanded={@is_open} on.click={bench.select(:rope(rope.id))}>
      <strong>{rope.name()}</strong>
      <span class="state">{hand.state_of(rope)}</span>
    </button>
    if @is_open {
      <Length rope={rope}/>
      <Itinerary rope={rope}/>
      <div class="actions">
        for end in RopeEnd.all {
          <button class="small" on.click={gestures.untie(rope.id, end, event.click_count == 0)}>
            "Untie from {bench.rig.parts[rope.part_at(end)].name()}"
          </button>
        }
        <button class="small" on.click={edits.remove(:rope(rope.id))}>
          <Icon name={icons.scissors}/>"Cut {rope.name()}"
        </button>
      </div>
    }
  </article>
}

view Length(rope: Rope) {
  live ledger = readings.ledger(rope.stock)

  if bench.rig.is_winch(rope.finish) {
    <div class="gauge"><div style.width="{@ledger.out * 100 / max(@ledger.total, 1)}%"></div></div>
    <p class="ledger">
      "{yards(@ledger.out)} out + {yards(@ledger.coiled)} on the drum = "
      <b>{yards(@ledger.total)}</b>
    </p>
  } else {
    <p class="ledger">
      <b>{readings.length(rope.stock.length)}</b>
      " long"
      if bench.alterations.get(rope.id)?.left is some(left) and left.abs() >= mils_per_inch / 2 {
        ", {readings.length(left.abs())} to {if left < 0 { "take in" } else { "let out" }}"
      }
    </p>
    <div class="steps" role="group" aria-label="Length of {rope.name()}">
      for step in Step.all {
        <button
          class="small"
          disabled={hand.has_loose_end}
          on.click={lengths.lengthen(rope.id, step.mils)}
        >
          {step.label}
        </button>
      }
    </div>
  }
}

view Itinerary(rope: Rope) {
  <ol class="itinerary" aria-label="Route of {rope.name()}">
    <li class="knot">"From {holder(rope, :start)}"</li>
    for i, leg in hand.lie_of(rope).legs key i {
      if i > 0 { <li class="held">"Through your hand"</li> }
      for place, pass in readings.passes(bench.rig, leg) key place {
        <li class="pass">"{pass.words} " <small>{pass.side.name}</small></li>
      }
    }
    <li class="knot">"To {holder(rope, :finish)}"</li>
  </ol>
}

fn holder(rope: Rope, end: RopeEnd) -> Text {
  if hand.loose_end_of(rope.id) == end { return "your hand" }
  bench.rig.parts[rope.part_at(end)].name()
}
