// Keeps each scene's rig in the browser, as it stood just after its latest change.
import json { Json }
import storage
import ./bench
import ./rules/rig { Rig }
import ./rules/scenes { Scene }
import ./rules/soundness { is_sound }

data Shelf { rigs: Map<Text, Rig> = Map() }
Shelf is Json

live shelf = storage.slot("rigs", Shelf {}, on.outside_change: hear_other_tab())

// This tells which scenes another tab has changed.
var last_seen = @shelf.value

fn hear_other_tab() {
  before = replace(edit @last_seen, @shelf.value)
  name = bench.scene.name
  if @last_seen.rigs.get(name) != before.rigs.get(name) { bench.load() }
}

pub fn take_down(scene: Scene) -> Rig {
  if @shelf.value.rigs.get(scene.name) is some(rig) and is_sound(rig) { rig } else { scene.rig() }
}

pub fn put_up(scene: Scene, take rig: Rig) {
  rig.stop_winches()
  rig.loads.clear()  // They aren't saved, so they would look like a change when it's read back.
  @shelf.change(it => it.rigs[scene.name] = copy rig)
  @last_seen = @shelf.value
}
