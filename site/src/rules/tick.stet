// One whole tick of running time.
import ./alteration { Alterations, Gauge, Halt }
import ./holding { Holding }
import ./hook { Hook }
import ./motion
import ./rig { Rig }
import ./rope { RopeId }

// Moves the rig, the hand and the changes of length on together. Returns the changes that end
// short.
pub fn run(
  edit rig: Rig,
  edit holding: Holding,
  edit alterations: Alterations,
) -> List<(RopeId, Halt)> {
  halts = plan(edit alterations, rig, holding.as_hook())
  if edit holding is :hook(hook, _) {
    hook.step(edit rig, alterations)
  } else {
    motion.step(edit rig, holding.as_grip(), alterations)
  }

  carry_out(edit alterations, edit rig)
  if edit holding is :new_rope(thread) { thread.catch_up(rig.parts) }
  halts
}

// Decides how much each rope gains in the coming tick, and returns the changes that end short.
fn plan(edit alterations: Alterations, rig: Rig, hook: read Hook?) -> List<(RopeId, Halt)> {
  var halts = List<(RopeId, Halt)>()
  for id, edit alteration in alterations {
    if alteration.advance(Gauge(rig, id, hook)) is some(halt) { halts.push((id, halt)) }
  }

  halts
}

// This comes last, once the loads have followed. If it came first, a light load's rope
// would be slack as each tick began, and the load would go down in jerks.
fn carry_out(edit alterations: Alterations, edit rig: Rig) {
  claim rig.ropes.size == old rig.ropes.size
  claim every i, was in old rig.ropes {
    gained = (old alterations).get(was.id)?.speed else 0
    rig.ropes[i].stock.length == was.stock.length + gained
  }

  for id, alteration in alterations {
    invariant every i, was in old rig.ropes {
      gained = if _rest.has(was.id) { 0 } else { alterations.get(was.id)?.speed else 0 }
      rig.ropes[i].id == was.id and rig.ropes[i].stock.length == was.stock.length + gained
    }

    rig.resize(id, alteration.speed)
  }

  alterations.retain((_, alteration) => not alteration.is_done())
}
