// Keeps each scene's rig in the browser, as it stood just after its latest change.
import json { Json }
import storage
import ./rules/rig { Rig }
import ./rules/scenes { Scene }
import ./rules/soundness { is_sound }

data Shelf { rigs: Map<Text, Rig> = Map() }
Shelf is Json

live shelf = storage.slot("rigs", Shelf {})

pub fn take_down(scene: Scene) -> Rig {
  if @shelf.value.rigs.get(scene.name) is some(rig) and is_sound(rig) { rig } else { scene.rig() }
}

pub fn put_up(scene: Scene, take rig: Rig) {
  rig.stop_winches()
  @shelf.change(it => it.rigs[scene.name] = copy rig)
}
