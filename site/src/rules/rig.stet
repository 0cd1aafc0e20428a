// Everything that's in the shaft, and the ways to add to it and take from it.
import json { Json }
import ./balance { Source }
import ./landing { Landing }
import ./loose_end { LooseEnd }
import ./part { Kind, Mount, Part, Parts, nothing_moves }
import ./rope { Rope, RopeId }
import ./route { PartId, Route }
import ./shaft { Floor }
import ./spin
import ./stock { Stock, mils_per_foot, to_mils }
import ./thread { Thread }
import ./vector { Vector }
import ./winch { Lever, Yard }

// These limits keep the page quick and the shaft readable.
pub const most_parts = 40
pub const most_ropes = 12
pub const most_springs = 12

// A rope that's tied to a winch comes with 20 yards to pay out.
pub const spare_rope = 60 * mils_per_foot

pub type SpringId = Int
pub type Stiffness = Int where 50 <= it <= 1000  // This is in pounds for each foot of stretch.

pub data Spring {
  key id: SpringId,
  start: PartId,
  finish: PartId,
  rest_length: F64,
  stiffness: Stiffness = 300,
}

pub Spring is Json

pub fn Spring.name(self) -> Text { "Spring {@id}" }

pub fn Spring.ends(self, parts: Parts) -> [Vector; 2] {
  [parts[@start].eye(), parts[@finish].eye()]
}

pub fn Spring.reach(self, parts: Parts) -> Vector { parts[@finish].eye() - parts[@start].eye() }
pub fn Spring.stretch(self, parts: Parts) -> F64 { @reach(parts).length() - @rest_length }

pub table Refusal | message: Str {
  too_many        | "The shaft can't take any more of those."
  no_room         | "There's no room for that here."
  same_part       | "Tie the other end to a different part."
  winch_in_use    | "That winch already has a rope."
  two_winches     | "A rope can have a winch at only one end."
  many_ropes      | "A winch can have only one rope, and this part has more."
}

// Only the methods here can change a rope, so their claims cover whatever is done to a rig.
pub type Rig {
  pub parts: Parts = Parts(),
  pub readonly ropes: List<Rope> = [],
  pub springs: List<Spring> = [],
  pub loads: Map<Source, F64> = Map(),
}
  // A rope's tension is kept under its id.
  // allow(slow-guard): a saved rig is the user's own, and has a dozen ropes at most.
  claim every later in 0..@ropes.size {
    every earlier in 0..later { @ropes[earlier].id != @ropes[later].id }
  }
  // The exceptions add, alter or take away ropes, and each says just which.
  claim every method except [tie_off, add_rope, move_end, resize, cut, remove, change_kind] {
    keeps_ropes(old @ropes, @ropes)
  }
  // Nothing but a winch moves rope onto a drum or off it.
  claim every method except [
    tie_off,
    add_rope,
    move_end,
    resize,
    cut,
    remove,
    change_kind,
    turn_winches,
  ] {
    every i, was in old @ropes { @ropes[i].stock == was.stock }
  }

pub Rig is Json { skip loads }

pub fn Rig.new() -> Rig { Rig {} }

// The same ropes are tied to the same parts, and none has gained or lost any length.
pub spec fn keeps_ropes(before: [Rope], after: [Rope]) -> Bool {
  after.size == before.size and every i, was in before {
    now = after[i]
    now.stock.out + now.stock.coiled == was.stock.out + was.stock.coiled
      and now.id == was.id
      and now.start == was.start
      and now.finish == was.finish
  }
}

// There are `count` more ropes, and those that were there are untouched.
spec fn gains_ropes(before: [Rope], after: [Rope], count: Size) -> Bool {
  after.size == before.size + count and every i, was in before { identical(after[i], was) }
}

// There's room for a rope, its ends differ, and at most one of them is a winch, which is free.
spec fn Rig.can_tie(self, one: PartId, other: PartId) -> Bool {
  @ropes.size < most_ropes
    and one != other
    and not (@is_winch(one) and @is_winch(other))
    and every rope in @ropes {
      not (rope.finish == one and @is_winch(one))
        and not (rope.finish == other and @is_winch(other))
    }
}

// The ends differ, and the new one isn't a second winch or another rope's.
spec fn Rig.can_retie(self, id: RopeId, kept: PartId, part: PartId) -> Bool {
  part != kept
    and (not @is_winch(part)
      or (not @is_winch(kept) and every rope in @ropes { rope.id == id or rope.finish != part }))
}

// A drum keeps what it had, a new one comes with 20 yards, and nothing else holds any.
spec fn Rig.due_on_drum(self, was: Rope, now: Rope) -> Int {
  if not @is_winch(now.finish) { return 0 }
  if now.finish == was.finish { was.stock.coiled } else { 720_000 }
}

spec fn joins(rope: Rope, one: PartId, other: PartId) -> Bool {
  (rope.start, rope.finish) == (one, other) or (rope.start, rope.finish) == (other, one)
}

// How many pounds something exerted during the latest tick.
pub fn Rig.load(self, source: Source) -> F64 { @loads.get(source) else 0.0 }

// Puts a new part in the nearest space that has room for it.
pub fn Rig.add(edit self, kind: Kind, near: Vector, mount: Mount) -> ignorable PartId {
  claim if fails { identical(self, old self) }
  claim if kind == :pulley and succeeds {
    every i, was in old @ropes {
      @ropes[i].stretch(@ropes[i].course(@parts)) <= max(was.stretch(was.course(old @parts)), 0.0)
    }
  }

  if @parts.size >= most_parts { fail Refusal.too_many }
  part = @new_part(kind, near, mount)
  Landing { parts, routes } = landing.for_new_part(part, @parts, @ropes) else fail Refusal.no_room
  @parts = parts
  for i, edit rope in @ropes { rope.route = routes[i] }
  part.id
}

// Where `add` would put it.
pub fn Rig.room_for(self, kind: Kind, near: Vector) -> Vector? {
  part = @new_part(kind, near, :loose)
  (try landing.for_new_part(part, @parts, @ropes)).parts[part.id].position
}

fn Rig.new_part(self, kind: Kind, position: Vector, mount: Mount) -> Part {
  number = first_unused(@parts.values().filter(part => part.kind == kind).map(part => part.number))
  Part { ..Part(first_unused(@parts.keys()), kind, position, mount), number }
}

// Puts a part of another kind in place of this one. It has the same id, so it's tied as that was.
pub fn Rig.change_kind(edit self, id: PartId, kind: Kind) {
  require @parts[id].kind.alternatives().has(kind)
  claim if fails { identical(self, old self) }
  claim identical(@springs, old @springs)
  claim @ropes.size == old @ropes.size
  claim every i, was in old @ropes {
    now = @ropes[i]
    loses_drum = succeeds and was.finish == id and (old self).is_winch(id)
    now.id == was.id
      and joins(now, was.start, was.finish)
      and now.stock.length == was.stock.length
      and now.stock.coiled == (if loses_drum { 0 } else { was.stock.coiled })
      and (now.start == was.start or (kind == :winch and was.start == id))
  }

  // No winch is left with two ropes, or with another winch on its rope.
  claim if succeeds and kind == :winch {
    (old @ropes).count(rope => rope.is_tied_to(id)) <= 1 and every i, was in old @ropes {
      if was.is_tied_to(id) {
        @ropes[i].finish == id and not (old self).is_winch(was.finish)
      }
    }
  }

  claim every other, was in old @parts {
    other == id or (@parts.get(other) is some(now) and identical(now, was))
  }

  claim if succeeds {
    (was, now) = ((old @parts)[id], @parts[id])
    (now.id, now.kind, now.pounds, now.mount) == (id, kind, kind.pounds, was.mount)
      and identical(now.velocity, was.velocity)
  }

  tied = @ropes.filter(rope => rope.is_tied_to(id))
  if kind == :winch {
    if tied.size > 1 { fail Refusal.many_ropes }
    if tied.any(rope => @is_winch(rope.finish)) { fail Refusal.two_winches }
  }

  was = copy @parts[id]
  fresh = @new_part(kind, was.eye() - Vector(0.0, kind.eye), was.mount)
  part = Part { ..fresh, id, velocity: was.velocity }
  ropes = @ropes.map(rope => @refitted(rope, id, kind))
  Landing { parts, routes } =
    landing.for_changed_part(part, @parts, ropes) else fail Refusal.no_room
  @parts = parts
  @ropes = List.filled_by(ropes.size, i => Rope { ..ropes[i], route: routes[i] })
  for rope in tied { @forget_tension(rope.id) }
}

// Unlike moving an end, this keeps the rope's whole length.
fn Rig.refitted(self, rope: Rope, id: PartId, kind: Kind) -> Rope {
  if kind == :winch and rope.is_tied_to(id) { return rope.onto_winch(id) }
  if rope.finish == id and @is_winch(id) { rope.off_winch() } else { rope }
}

fn first_unused(numbers: [Int]) -> Int {
  var number = 1
  while numbers.has(number) { number += 1 }
  number
}

pub fn Rig.start_thread(self, start: PartId) -> Thread {
  if @is_winch_in_use(start) { fail Refusal.winch_in_use }
  Thread(start, @parts)
}

// Leads a thread to a part, and ties it off there.
pub fn Rig.tie_off(edit self, take thread: Thread, finish: PartId) -> ignorable RopeId {
  claim gains_ropes(old @ropes, @ropes, if succeeds { 1 } else { 0 })
  claim succeeds == (old self).can_tie(old thread.start, finish)
  claim if succeeds { joins(@ropes[@ropes.size - 1], old thread.start, finish) }

  thread.lead(@parts[finish].eye(), @parts)
  @add_rope(thread.start, thread.route, finish)
}

// The new rope is cut to fit, with no slack and no stretch.
pub fn Rig.add_rope(edit self, start: PartId, route: Route, finish: PartId) -> ignorable RopeId {
  claim gains_ropes(old @ropes, @ropes, if succeeds { 1 } else { 0 })
  claim succeeds == (old self).can_tie(start, finish)
  claim if succeeds { joins(@ropes[@ropes.size - 1], start, finish) }

  if @ropes.size >= most_ropes { fail Refusal.too_many }
  if start == finish { fail Refusal.same_part }
  if @is_winch(start) and @is_winch(finish) { fail Refusal.two_winches }
  if @is_winch_in_use(start) or @is_winch_in_use(finish) { fail Refusal.winch_in_use }

  id = @next_rope_id()
  @ropes.push(@cut_to_fit(id, start, route, finish))
  id
}

fn Rig.cut_to_fit(self, id: RopeId, start: PartId, route: Route, finish: PartId) -> Rope {
  var rope = if @is_winch(start) {
    Rope { id, start: finish, route: route.reversed(), finish: start, stock: Stock(0, 0) }
  } else {
    Rope { id, start, route, finish, stock: Stock(0, 0) }
  }

  needed = to_mils(rope.follow(@parts).length)
  rope.stock = Stock(needed, if @is_winch(rope.finish) { spare_rope } else { 0 })
  rope
}

// Leads a loose end to a part, and ties it there. Returns false if that's just where it was.
pub fn Rig.move_end(edit self, take loose: LooseEnd, part: PartId) -> ignorable Bool {
  claim if fails or not result { identical(self, old self) }
  claim @ropes.size == old @ropes.size and identical(@parts, old @parts)
  claim every i, was in old @ropes {
    if was.id != old loose.rope {
      identical(@ropes[i], was)
    } else {
      kept = was.part_at((old loose.end).other())
      succeeds == (old self).can_retie(was.id, kept, part)
        and (fails or (joins(@ropes[i], kept, part) and @ropes[i].id == was.id))
        and (fails or not result or @ropes[i].stock.coiled == @due_on_drum(was, @ropes[i]))
    }
  }

  place = @place_of(loose.rope)
  was = copy @ropes[place]
  kept = was.part_at(loose.end.other())
  if part == kept { fail Refusal.same_part }
  if @is_winch(part) and @is_winch(kept) { fail Refusal.two_winches }
  if @is_winch(part) and @ropes.any(rope => rope.finish == part and rope.id != was.id) {
    fail Refusal.winch_in_use
  }

  loose.thread.lead(@parts[part].eye(), @parts)
  (start, finish) = if loose.end == :start { (part, kept) } else { (kept, part) }
  var now = @cut_to_fit(was.id, start, loose.route(), finish)
  if part == was.part_at(loose.end) and now.route.is_like(was.route) { return false }
  if now.finish == was.finish and @is_winch(now.finish) {
    now.stock = Stock(now.stock.out, was.stock.coiled)
    now.winch = was.winch
  }

  @ropes[place] = now
  @forget_tension(was.id)
  true
}

pub fn Rig.next_rope_id(self) -> RopeId { first_unused(@ropes.map(rope => rope.id)) }

pub fn Rig.rope(self, id: RopeId) -> read Rope { @ropes[@place_of(id)] }

fn Rig.place_of(self, id: RopeId) -> Size {
  @ropes.find_where(rope => rope.id == id) else panic("there's no rope {id}")
}

// Makes one rope this many mils longer.
pub fn Rig.resize(edit self, id: RopeId, amount: Int) {
  claim @ropes.size == old @ropes.size and identical(@parts, old @parts)
  claim every i, was in old @ropes {
    now = @ropes[i]
    identical(now, Rope { ..was, stock: now.stock })
      and now.stock.coiled == was.stock.coiled
      and now.stock.length == was.stock.length + (if was.id == id { amount } else { 0 })
  }

  @ropes[@place_of(id)].stock.splice(amount)
}

// Until the next tick, the rope's pull is worked out from its stretch.
pub fn Rig.forget_tension(edit self, id: RopeId) { _ = @loads.swap_remove(:rope(id)) }

pub fn Rig.cut(edit self, id: RopeId) {
  claim identical(@ropes, (old @ropes).filter(rope => rope.id != id))

  @ropes.retain(rope => rope.id != id)
}

pub fn Rig.is_winch(self, id: PartId) -> Bool { @parts[id].kind == :winch }

fn Rig.is_winch_in_use(self, id: PartId) -> Bool {
  @is_winch(id) and @ropes.any(rope => rope.finish == id)
}

pub fn Rig.send(edit self, car: PartId, floor: Floor) {
  if edit @parts[car].operator is some(operator) { operator.send(floor) }
}

pub fn Rig.set_lever(edit self, id: RopeId, lever: Lever, yard: Yard? = none) {
  for edit rope in @ropes {
    if rope.id == id { rope.winch.set_lever(lever, yard) }
  }
}

pub fn Rig.stop_winches(edit self) {
  for edit rope in @ropes { rope.winch.stop() }
}

pub fn Rig.turn_winches(edit self) {
  claim identical(@parts, old @parts)
  claim every i, was in old @ropes {
    now = @ropes[i]
    identical(now, Rope { ..was, stock: now.stock, winch: now.winch })
      and now.stock.out == was.stock.out - now.winch.speed
      and (not was.winch.is_at_rest() or now.stock == was.stock)
  }

  for edit rope in @ropes {
    rope.winch.turn(edit rope.stock, @loads.get(:rope(rope.id)) else 0.0)
  }
}

// Brings each rope's list up to date, and turns the wheels that it runs over.
pub fn Rig.follow_ropes(edit self) {
  claim nothing_moves(old @parts, @parts)

  for edit rope in @ropes {
    course = rope.follow(@parts)
    if rope.stretch(course) > 0.0 {
      speed = @parts[rope.start].velocity.dot(course.spans[0].direction)
      spin.drive_wheels(rope.route, course, speed, edit @parts)
    }

    spin.drive_drum(rope, edit @parts)
  }
}

// The new spring is at rest.
pub fn Rig.add_spring(edit self, start: PartId, finish: PartId) -> ignorable SpringId {
  if @springs.size >= most_springs { fail Refusal.too_many }
  if start == finish { fail Refusal.same_part }
  id = first_unused(@springs.map(spring => spring.id))
  rest_length = @parts[start].eye().distance_to(@parts[finish].eye())
  @springs.push(Spring { id, start, finish, rest_length })
  id
}

// Whatever was tied to the part goes with it. A rope that only wrapped it keeps its length.
pub fn Rig.remove(edit self, id: PartId) {
  spec kept = (old @ropes).filter(rope => rope.start != id and rope.finish != id)
  claim @ropes.size == kept.size
  claim every i, was in kept { identical(@ropes[i], Rope { ..was, route: @ropes[i].route }) }
  claim every i, was in kept { was.wraps(id) or identical(@ropes[i].route, was.route) }
  claim identical(@springs, (old @springs).filter(was => was.start != id and was.finish != id))

  @forget_tensions(id)
  @springs.retain(spring => spring.start != id and spring.finish != id)
  @ropes.retain(rope => not rope.is_tied_to(id))
  before = copy @parts
  @parts.retain((other, _) => other != id)
  for edit rope in @ropes {
    if rope.wraps(id) { rethread(edit rope, before, @parts) }
  }
}

// A wheel that goes changes the stretch of each rope that wraps it.
fn Rig.forget_tensions(edit self, wheel: PartId) {
  for rope in @ropes {
    if rope.wraps(wheel) { _ = @loads.swap_remove(:rope(rope.id)) }
  }
}

// Just striking the wheel off the list would let the rope jump through any others that are under
// it. So this leads it along the line where it lay, and it comes to rest on those.
fn rethread(edit rope: Rope, before: Parts, parts: Parts) {
  var thread = Thread(rope.start, parts)
  for point in rope.tight_outline(before) { thread.lead(point, parts) }
  rope.route = thread.route
  rope.follow(parts)
}
