// Which scene is on show, and what's kept of the others meanwhile.
import ./bench
import ./clock
import ./hand
import ./levers
import ./rules/alteration { Alterations }
import ./rules/rig { Rig }
import ./rules/scenes { Scene }
import ./saving
import ./shelf
import ./steps { Steps }

pub const first_scene = Scene.three_cars

// What's kept of a scene that isn't on show. A paused rig is kept whole, since a save leaves out
// its tensions and the rest of a haul. So is one whose ropes are changing, since a save can be
// lost.
data Aside {
  history: Steps = steps.empty_history(),
  rig: Rig? = none,
  was_paused: Bool = false,
  alterations: Alterations = Alterations(),
}

pub var scene = first_scene
var set_aside = Map<Scene, Aside>()

pub fn open(chosen: Scene) {
  if chosen == @scene { return }
  hand.end_hold()
  levers.release_held()
  aside = @set_aside.swap_remove(chosen) else Aside {}
  @set_aside[@scene] = Aside {
    history: steps.swap_history(aside.history),
    rig: if clock.is_paused or not bench.alterations.is_empty() { bench.rig } else { none },
    was_paused: clock.is_paused,
    alterations: bench.alterations,
  }

  @scene = chosen
  load(aside)
}

// Another tab has changed a scene, and Undo here would erase its work.
pub fn give_way(changed: Scene) {
  _ = @set_aside.swap_remove(changed)
  if changed != @scene { return }
  steps.swap_history(steps.empty_history())
  load(Aside {})
}

// Shows the scene as it was kept, or else as it was last saved, here or in another tab.
fn load(aside: Aside) {
  clock.restore_pause(aside.was_paused or shelf.is_paused(@scene))
  bench.show(aside.rig else shelf.take_down(@scene), copy aside.alterations)
  saving.resume_work()
}
