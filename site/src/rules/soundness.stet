// A saved rig may have been edited by hand, so it's checked for all that the motion relies on.
import ./part { Part }
import ./rig { Rig, Spring, most_parts, most_ropes, most_springs }
import ./rope { Rope }
import ./stock { to_feet }
import ./winch { Lever, Winch }

pub fn is_sound(rig: Rig) -> Bool {
  rig.parts.all((id, part) => id == part.id and is_sound_part(part))
    and are_numbered(rig.ropes.map(rope => rope.id), most_ropes)
    and are_numbered(rig.springs.map(spring => spring.id), most_springs)
    and rig.ropes.all(rope => is_sound_rope(rig, rope))
    and rig.springs.all(spring => is_sound_spring(rig, spring))
}

fn are_numbered(ids: [Int], most: Int) -> Bool {
  Set.of(ids).size == ids.size and ids.all(id => 1 <= id <= most)
}

fn is_sound_part(part: Part) -> Bool {
  1 <= part.id <= most_parts
    and 1 <= part.number <= most_parts
    and part.position.distance_to(part.kind.kept_inside(part.position)) < 5.0
    and part.velocity.length() < 100.0
    and part.spin.angle.is_finite()
    and part.spin.per_second.is_finite()
    and (part.operator?.lift else 0.0).is_finite()
}

fn is_sound_rope(rig: Rig, rope: Rope) -> Bool {
  rope.stops().all(id => rig.parts.has(id))
    and rope.route.wraps.all(
      wrap => rig.parts[wrap.wheel].kind == :pulley and wrap.angle.abs() < 1e4
    )
    and to_feet(rope.stock.length) < 20_000.0
    and Lever.pay_out.speed <= rope.winch.speed <= Lever.haul.speed
    and (rig.is_winch(rope.finish) or (rope.winch == Winch {} and rope.stock.coiled == 0))
}

fn is_sound_spring(rig: Rig, spring: Spring) -> Bool {
  rig.parts.has(spring.start) and rig.parts.has(spring.finish) and 0.0 <= spring.rest_length < 100.0
}
