// Answers the buttons that make a rope longer or shorter.
import widgets/toasts
import ./bench
import ./clock
import ./hand
import ./rules/alteration { Gauge, Halt }
import ./rules/rope { RopeId }

// Makes a rope this many mils longer. A press that can do nothing is no step for Undo.
pub fn lengthen(id: RopeId, mils: Int) {
  if clock.is_paused { return lengthen_at_once(id, mils) }
  if not bench.alterations.has(id) and gauge(id).limit(mils) is (0, some(halt)) {
    return report(id, halt)
  }

  bench.begin_work(run: :length(id))
  bench.alter(id, mils)
}

fn lengthen_at_once(id: RopeId, mils: Int) {
  wanted = mils + (bench.alterations.get(id)?.left else 0)
  bench.drop_alteration(id)
  (amount, halt) = gauge(id).limit_paused(wanted)
  if halt is some(why) { report(id, why) }
  if amount == 0 { return }
  var next = copy bench.rig
  next.resize(id, amount)
  next.forget_tension(id)
  bench.commit(next, run: :length(id))
}

fn gauge(id: RopeId) -> Gauge { Gauge(bench.rig, id, hand.holding.as_hook()) }

pub fn report(id: RopeId, halt: Halt) {
  toasts.show("{bench.rig.rope(id).name()}: {halt.reason}", kind: :warning)
}
