// Keeps each scene's rig and its pause in the browser, as they were just after its latest change.
import json { Json }
import storage
import ./rules/rig { Rig }
import ./rules/scenes { Scene }
import ./rules/soundness { is_sound }
import ./switcher

data Shelf { rigs: Map<Text, Rig> = Map(), paused: Set<Text> = Set() }
Shelf is Json

fn Shelf.rig_for(self, scene: Scene) -> Rig? {
  if @rigs.get(scene.name) is some(rig) and is_sound(rig) { rig } else { none }
}

live shelf =
  storage.slot("rigs", Shelf {}, from_text: read_shelf, on.outside_change: hear_other_tab())

// This tells which scenes another tab has changed.
var last_seen = @shelf.value

fn hear_other_tab() {
  before = replace(edit @last_seen, @shelf.value)
  for scene in Scene.all {
    rig = @last_seen.rig_for(scene) else continue
    is_same_pause = before.paused.has(scene.name) == @last_seen.paused.has(scene.name)
    if before.rig_for(scene) != rig or not is_same_pause { switcher.give_way(scene) }
  }
}

fn read_shelf(text: Str) -> Shelf? {
  json.decode_saved<Shelf>(text) catch _ { return salvage(text) }
}

// Reads each rig by itself, so that a damaged one doesn't take the others with it.
fn salvage(text: Str) -> Shelf? {
  saved = json.parse(text) catch _ { return none }
  var rigs = Map<Text, Rig>()
  for member in try saved.at("rigs").as_object() {
    if json.try_decode<Rig>(member.value.json()) is some(rig) { rigs[member.name] = rig }
  }

  Shelf { rigs, paused: json.try_decode<Set<Text>>(saved.at("paused").json()) else Set() }
}

pub fn take_down(scene: Scene) -> Rig { @shelf.value.rig_for(scene) else scene.rig() }

pub fn is_paused(scene: Scene) -> Bool { @shelf.value.paused.has(scene.name) }

pub fn put_up(scene: Scene, take rig: Rig, paused: Bool) {
  rig.stop_winches()
  rig.loads.clear()  // They aren't saved, so they would look like a change when it's read back.
  @shelf.change(it => {
    it.rigs[scene.name] = copy rig
    if paused { _ = it.paused.add(scene.name) } else { _ = it.paused.swap_remove(scene.name) }
  })

  @last_seen = @shelf.value
}
