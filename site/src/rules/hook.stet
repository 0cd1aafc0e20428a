// The hand's hold on a rope, which slides through it as through a tiny ring.
//
// The rig's own rope is left as it is, and goes on following the wheels as if there were no hand.
// That's the line that it would draw back to, so letting go only has to forget the hook.
import ./alteration { Alterations }
import ./course { Course, End, follow }
import ./drape { drape, sags_of }
import ./forces
import ./leash { Leash }
import ./lie { Leg, Lie }
import ./motion
import ./muscle { Axis }
import ./part { Parts }
import ./picking { distance_to_line, nearest_on_line }
import ./rig { Rig, keeps_ropes, most_parts }
import ./rope { Rope, RopeId }
import ./route { PartId, Route }
import ./shaft
import ./solver { Body, Force, tick }
import ./spin
import ./thread { clearance, stride_toward, tied_to }
import ./vector { Vector }

// The solver takes the hook for one more part, which is as light as a ring and doesn't fall.
pub const hook_id = most_parts + 1
const pounds = 20.0

// `before` is the list from the rope's start to the hook, and `after` is the rest. `effort` and
// `tension` are the pounds that the hand and the rope exerted in the latest tick.
pub data Hook {
  rope: RopeId,
  before: Route,
  point: Vector,
  after: Route,
  leash: Leash,
  velocity: Vector = Vector {},
  effort: Vector = Vector {},
  tension: F64 = 0.0,
  has_run: Bool = false,
}

// Hooks a rope at the nearest point of its drawing. The hook is led there from the tight line, and
// stops short if a wheel that's in the way would take more than the slack.
pub fn Hook.new(rig: Rig, id: RopeId, near: Vector) -> Hook {
  rope = rig.rope(id)
  drawn = nearest_on_line(drape(rope, rig.parts), near)
  var hook = on_tight_line(rope, drawn, rig.parts)
  for _ in 0..2000 {
    var next = Hook { ..hook, point: stride_toward(hook.point, drawn, rig.parts) }
    next.follow(rope, rig.parts)
    is_there = next.point.distance_to(hook.point) < 1e-9
    if is_there or rope.stretch(next.course(rope, rig.parts)) > 0.0 { break }
    hook = next
  }

  Hook { ..hook, leash: Leash(hook.point), tension: rig.load(:rope(id)) }
}

// The hook begins on one of the spans that this point of the drawing hangs from.
fn on_tight_line(rope: Rope, drawn: Vector, parts: Parts) -> Hook {
  sag = sags_of(rope, parts).min_by(sag => distance_to_line(sag.drawn, drawn))
    else panic("a rope has at least one sag")
  spans = rope.course(parts).spans
  places = List.filled_by(sag.wheels.size + 1, i => sag.span + i)
  place = places.min_by(i => distance_to_line(spans[i].ends(), drawn)) else sag.span
  point = clear_of_wheels(spans[place].inside(spans[place].along(drawn)), parts)
  var hook = Hook {
    rope: rope.id,
    before: Route(rope.route.wraps[..place].list()),
    point,
    after: Route(rope.route.wraps[place..].list()),
    leash: Leash(point),
  }

  hook.follow(rope, parts)
  hook
}

// Wheels never overlap by enough for one to push the hook into another.
fn clear_of_wheels(point: Vector, parts: Parts) -> Vector {
  for _, wheel in parts {
    spoke = point - wheel.position
    if wheel.kind == :pulley and spoke.length() < clearance {
      return wheel.position + spoke.direction() * clearance
    }
  }

  point
}

fn Hook.follow(edit self, rope: Rope, parts: Parts) {
  _ = follow(tied_to(rope.start, parts), edit @before, End { point: @point }, parts)
  _ = follow(End { point: @point }, edit @after, tied_to(rope.finish, parts), parts)
}

fn Hook.courses(self, rope: Rope, parts: Parts) -> (Course, Course) {
  (
    Course(tied_to(rope.start, parts), @before, End { point: @point }, parts),
    Course(End { point: @point }, @after, tied_to(rope.finish, parts), parts),
  )
}

// Both legs together. The hook is a stop between two of the spans, as a wheel is.
fn Hook.course(self, rope: Rope, parts: Parts) -> Course {
  (first, second) = @courses(rope, parts)
  Course { spans: first.spans + second.spans, length: first.length + second.length }
}

fn Hook.stops(self, rope: Rope) -> List<PartId> {
  [rope.start] + @before.wheels() + [hook_id] + @after.wheels() + [rope.finish]
}

// These two give a rope's course and its stops, whether or not it's the one that's hooked.
pub fn course_of(rope: Rope, parts: Parts, hook: read Hook?) -> Course {
  if hook is some(held) and held.rope == rope.id {
    held.course(rope, parts)
  } else {
    rope.course(parts)
  }
}

pub fn stops_of(rope: Rope, hook: read Hook?) -> List<PartId> {
  if hook is some(held) and held.rope == rope.id { held.stops(rope) } else { rope.stops() }
}

pub fn Hook.lie(self, rig: Rig) -> Lie {
  rope = rig.rope(@rope)
  (first, second) = @courses(rope, rig.parts)
  Lie {
    legs: [Leg { route: @before, course: first }, Leg { route: @after, course: second }],
    stretch: rope.stretch(@course(rope, rig.parts)),
  }
}

pub fn Hook.aim(edit self, target: Vector, parts: Parts) {
  @leash.target = Vector(target.x.clamp(0.0, shaft.width), target.y.clamp(0.0, shaft.height))
  @leash.follow(@point, parts)
}

pub fn Hook.body(self) -> Body {
  Body { velocity: @velocity, mobility: motion.gravity / pounds }
}

pub fn Hook.force(self, axis: Axis, parts: Parts) -> Force {
  muscle.force_on_rope(hook_id, @leash.heading(@point, parts), axis)
}

// What the meter reads. A slack rope takes no effort, since the hand's own weight is make-believe.
pub fn Hook.pounds_pulled(self) -> F64 {
  if @tension > 0.0 { @effort.length() } else { 0.0 }
}

// Moves the hook and everything in the shaft on by one tick.
pub fn Hook.step(edit self, edit rig: Rig, alterations: Alterations = Alterations()) {
  claim keeps_ropes(old rig.ropes, rig.ropes)

  velocity = motion.step(edit rig, alterations: alterations, hook: self)
  @effort = Vector(rig.load(:hand(:across)), rig.load(:hand(:up)))
  @tension = rig.load(:rope(@rope))
  @has_run = true
  @move(velocity, rig)
  if @tension > 0.0 { @drive_wheels(edit rig) }
}

// While time is paused only the hook moves, so the rope gives nothing but its slack and stretch.
pub fn Hook.step_paused(edit self, rig: Rig) {
  rope = rig.rope(@rope)
  course = @course(rope, rig.parts)
  var bodies = List.filled(hook_id + 1, Body {})
  bodies[hook_id] = @body()
  var acting = [
    @force(:across, rig.parts),
    @force(:up, rig.parts),
    forces.of_rope(rope, course, @stops(rope), 0, 0),
  ]

  for i, latest in [@effort.x, @effort.y, @tension] { acting[i].exert(latest, edit bodies) }
  solver.solve(edit acting, edit bodies)
  @effort = Vector(acting[0].pounds, acting[1].pounds)
  @tension = acting[2].pounds
  @move(bodies[hook_id].velocity, rig)
}

// A tension that the hand caused mustn't stay on the rope's card. A paused pull left none there.
pub fn Hook.let_go(self, edit rig: Rig) {
  if @has_run { rig.forget_tension(@rope) }
}

fn Hook.move(edit self, velocity: Vector, rig: Rig) {
  point = clear_of_wheels(@point + velocity.limited_to(motion.top_speed) * tick, rig.parts)
  @velocity = (point - @point) / tick
  @point = point
  @follow(rig.rope(@rope), rig.parts)
  @leash.follow(point, rig.parts)

  // A hand that's held back pulls toward the pointer, whatever wheels that has wandered round.
  is_held_back = @pounds_pulled() > 0.9 * muscle.strength and @velocity.length() < 1.0
  if is_held_back and not @leash.route.wraps.is_empty() { @leash.straighten(point, rig.parts) }
}

fn Hook.drive_wheels(self, edit rig: Rig) {
  rope = copy rig.rope(@rope)
  (first, second) = @courses(rope, rig.parts)
  leaving = rig.parts[rope.start].velocity.dot(first.spans[0].direction)
  arriving = spin.drive_wheels(@before, first, leaving, edit rig.parts)
  turn = second.spans[0].direction - first.spans[@before.wraps.size].direction
  spin.drive_wheels(@after, second, arriving + @velocity.dot(turn), edit rig.parts)
}
