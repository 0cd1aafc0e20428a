import random
import ./helpers { anywhere_with_room, tangle }
import ./motion
import ./route { Route }
import ./vector { Vector }

expect distance(-0.001) == "0.0 in" and distance(0.78) == "9.4 in" and distance(8.99) == "9 ft 0 in"
expect length(196_800) == "16 ft 5 in" and length(11_500) == "1 ft 0 in" and length(6499) == "6 in"
expect splice(Stock(100_400, 0), Stock(103_600, 0)) == "4 in spliced in"
expect splice(Stock(9000, 720_000), Stock(21_000, 0)) == "59 ft 0 in cut off"
expect splice(Stock(100_400, 0), Stock(100_100, 0)) == "the same length as before"
expect pounds(1249.6) == "1,250 lb"
expect ledger(Stock(1800, 1800)) == Ledger { out: 0, coiled: 1, total: 1 }
expect hauled(Stock(0, spare_rope + 54_000)) == "1.5 yd hauled"
expect hauled(Stock(0, 0)) == "20.0 yd paid out"
expect hauled(Stock(0, 54_000), began_empty: true) == "1.5 yd hauled"

test "a rope is said to pass on the side where it lies" {
  (x, side, angle, words) = each(
    (15.0, Side.counterclockwise, 1.0, "Right of Pulley A"),
    (25.0, Side.clockwise, 1.0, "Left of Pulley A"),
    (25.0, Side.clockwise, 7.0, "Wound round Pulley A"),
  )
  var rig = Rig()
  wheel = rig.add(:pulley, Vector(20.0, 20.0), :pinned)
  low = rig.add(:ring, Vector(x, 10.0), :pinned)
  high = rig.add(:ring, Vector(x, 30.0), :pinned)
  rig.add_rope(low, Route([Wrap { wheel, side, angle }]), high)
  expect passes(rig, rig.ropes[0].lie(rig.parts).legs[0]) == [Pass { words, side }]
}

test "where everything is pinned, a change gives the readings that the next tick will" {
  var dice = random.new(each(0..30))
  var rig = tangle(edit dice)
  for _, edit part in rig.parts { part.mount = :pinned }
  for _ in 0..16 {
    if dice.below(3) == 0 {
      rig.remove(rig.parts.keys()[dice.below(rig.parts.size)])
    } else {
      rig.add(:pulley, anywhere_with_room(rig, :pulley, edit dice), :pinned)
    }

    shown = rig.ropes.map(rope => rope_state(rig, rope))
    motion.step(edit rig)
    expect shown == rig.ropes.map(rope => rope_state(rig, rope))
  }
}

test "a rope is just tight until it has slack enough to show" {
  (inches, words) = each((0.0, "Just tight"), (0.04, "Just tight"), (0.06, "Slack by 0.1 in"))
  var rig = Rig()
  rig.add(:ring, Vector(15.0, 20.0), :pinned)
  rig.add(:ring, Vector(25.0, 20.0), :pinned)
  rig.add_rope(1, Route(), 2)
  rig.parts[2].position.x -= inches / 12.0
  expect rope_state(rig, rig.ropes[0]) == words
}
