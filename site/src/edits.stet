// The edits that can be made to the rig. Each is a step for Undo, and is saved.
import widgets/toasts
import ./bench
import ./hand
import ./rules/loose_end { LooseEnd }
import ./rules/part { Kind, Mount, Pounds }
import ./rules/picking { Thing }
import ./rules/readings
import ./rules/rig { Rig, SpringId, Stiffness }
import ./rules/route { PartId }
import ./rules/shaft { Floor }
import ./rules/vector { Vector }
import ./steps { Run }
import ./switcher

// An edit is tried on a copy, so one that's refused leaves no trace.
fn change<E>(make: fn(edit Rig) fails E, run: Run? = none) fails E {
  var next = copy bench.rig
  make(edit next)
  bench.commit(next, run: run)
}

pub fn reset() {
  bench.commit(switcher.scene.rig())
  bench.drop_all_alterations()
  bench.forget_held_and_selected()
}

pub fn add_part(kind: Kind, near: Vector, mount: Mount) {
  change(it => bench.select(:part(it.add(kind, near, mount))))
}

pub fn change_kind(id: PartId, kind: Kind) {
  rope = copy bench.rig.ropes.first_where(it => it.finish == id)
  change(it => it.change_kind(id, kind))
  if rope is some(was) and was.stock.coiled > 0 {
    toasts.show("{was.name()}: {readings.unwound(was.stock)}")
  }

  bench.drop_stale_alterations()

  // The hand is aimed at the old part's middle, and would drag the new one there.
  if hand.holding.as_grip()?.part == id { hand.end_hold() }
}

pub fn tie_off(id: PartId) {
  match copy hand.holding {
    :new_rope(thread) => change(it => bench.select(:rope(it.tie_off(thread, id))))
    :new_spring(start) => change(it => bench.select(:spring(it.add_spring(start, id))))
    :end(loose) => retie(loose, id)
    else => return
  }

  hand.end_hold()
}

fn retie(loose: LooseEnd, part: PartId) {
  was = copy bench.rig.rope(loose.rope)
  var next = copy bench.rig
  if not next.move_end(loose, part) { return }
  bench.commit(next)
  bench.drop_alteration(was.id)
  toasts.show("{was.name()}: {readings.splice(was.stock, bench.rig.rope(was.id).stock)}")
}

pub fn remove(thing: Thing) {
  change(it => match thing {
    :part(id) => it.remove(id)
    :rope(id) => it.cut(id)
    :spring(id) => it.springs.retain(spring => spring.id != id)
  })

  bench.drop_stale_alterations()
  bench.forget_held_and_selected()
}

pub fn remove_selected() {
  if copy bench.selection is some(thing) { remove(thing) }
}

pub fn toggle_pin() {
  some(:part(id)) = copy bench.selection else return
  mount: Mount = if bench.rig.parts[id].mount == :pinned { :loose } else { :pinned }
  change(it => it.parts[id].mount = mount)
}

pub fn set_weight(id: PartId, pounds: Pounds) {
  change(run: :weight(id), it => it.parts[id].pounds = pounds)
}

pub fn set_stiffness(id: SpringId, stiffness: Stiffness) {
  change(run: :stiffness(id), it => {
    for edit spring in it.springs {
      if spring.id == id { spring.stiffness = stiffness }
    }
  })
}

pub fn send(car: PartId, floor: Floor) { change(it => it.send(car, floor)) }
