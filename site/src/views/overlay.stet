// What's drawn over the rig to show what the pointer is doing.
import ../bench
import ../clock
import ../gestures
import ../hand
import ../rules/carry
import ../rules/course { Course }
import ../rules/drape { drape_lie }
import ../rules/grip { Grip }
import ../rules/hook { Hook }
import ../rules/lie { Lie }
import ../rules/part { Part }
import ../rules/picking
import ../rules/readings
import ../rules/rope { Rope }
import ../rules/route { Route }
import ../rules/thread { Thread }
import ../rules/vector { Vector }
import ../tools { supply }
import ./art { Art }
import ./picture
import ./rigging { Coil, Cord }

pub view Overlay() {
  <g class="overlay" aria-hidden="true">
    <Meters/>
    if clock.is_paused { <Tag at={Vector(-3.0, 43.5)} text="Paused"/> }
    if bench.selection is some(:part(id)) { <Halo part={bench.rig.parts[id]}/> }
    if hand.holding is :part(grip) and not grip.is_let_go() { <Effort grip={grip}/> }
    if gestures.cursor is some(point) {
      <Ghost near={point}/>
      if gestures.is_cursor_keyed {
        <circle class="tip" transform={picture.moved_to(point)} r="4"/>
      }
      if hand.holding is :new_spring(start) {
        <Coil from={bench.rig.parts[start].eye()} to={point}/>
      }
      is_tying = gestures.tool is :rope | :spring or hand.has_loose_end
      if is_tying and picking.part_at(bench.rig, point) is some(id) {
        <Halo part={bench.rig.parts[id]}/>
      }
    }
    if hand.holding is :new_rope(thread) { <Threading thread={thread}/> }
    for rope in bench.rig.ropes {
      if bench.selection != :rope(rope.id) { continue }
      <Highlight lie={hand.lie_of(rope)}/>
      if hand.holding is not :end(_) | :hook(..) { <Knots rope={rope}/> }
    }
    if hand.holding is :hook(hook, _) { <Pulling hook={hook}/> }
    if hand.holding is :end(loose) {
      <circle class="tip" transform={picture.moved_to(loose.thread.tip)} r="4.5"/>
    }
    for spring in bench.rig.springs {
      if bench.selection == :spring(spring.id) {
        <path class="glow" d={picture.path(spring.ends(bench.rig.parts))}/>
      }
    }
  </g>
}

// These set the yards that a winch hauls beside the inches that a piano rises.
view Meters() {
  for rope in bench.rig.ropes {
    if not bench.rig.is_winch(rope.finish) { continue }
    below = bench.rig.parts[rope.finish].position - Vector(0.0, 2.6)
    hauled = readings.hauled(rope.stock, rope.winch.began_empty)
    <g class="meter"><Tag at={below} text={hauled}/></g>
  }
  for id, part in bench.rig.parts key id {
    if part.kind != :piano { continue }
    below = part.position - Vector(0.0, 3.9)
    <g class="meter"><Tag at={below} text="up {readings.distance(part.height())}"/></g>
  }
}

view Highlight(lie: Lie) {
  <path class="glow" d={picture.path(drape_lie(lie, bench.rig.parts))}/>
  for i, leg in lie.legs key i {
    passed = lie.legs[..i].sum(earlier => earlier.route.wraps.size)
    <WrapNumbers route={leg.route} course={leg.course} first={passed + 1}/>
  }
}

view Knots(rope: Rope) {
  for knot in picking.knots(bench.rig, rope) {
    <g class="end-knot {knot.end.name} dye-{rope.id % 6}" transform={picture.moved_to(knot.point)}>
      <circle r={picking.knot_radius * picture.scale}/>
    </g>
  }
}

view Threading(thread: Thread) {
  live course = thread.course(bench.rig.parts)

  <Cord id={bench.rig.next_rope_id()} points={@course.outline(thread.route, bench.rig.parts)}/>
  <circle class="tip" transform={picture.moved_to(thread.tip)} r="3"/>
  <WrapNumbers route={thread.route} course={@course}/>
}

// Numbers a rope's wheels in order, each on the side where the rope touches it.
view WrapNumbers(route: Route, course: Course, first: Int = 1) {
  for place, wrap in route.wraps key place {
    center = bench.rig.parts[wrap.wheel].position
    <g class="wrap-number" transform={picture.moved_to(center + course.bearing(place, wrap) * 1.9)}>
      <circle r="6.5"/>
      <text y="3.2">"{first + place}"</text>
    </g>
  }
}

// This shows where a new part would really go, which is the nearest clear space.
view Ghost(near: Vector) {
  (kind, mount) = supply(gestures.tool) else return
  position = bench.rig.room_for(kind, near) else return

  <g class="preview" transform={picture.moved_to(position)}>
    <Art part={Part(0, kind, position, mount)}/>
  </g>
}

view Halo(part: Part) {
  live half = Vector(part.kind.half_width + 0.35, part.kind.half_height + 0.35) * picture.scale

  <rect
    class="halo"
    transform={picture.moved_to(part.position)}
    x={-@half.x}
    y={-@half.y}
    width={@half.x * 2.0}
    height={@half.y * 2.0}
    rx={(part.kind.corner + 0.35) * picture.scale}
  />
}

// A screen can't push back, so this says how hard the hand is working.
view Effort(grip: Grip) {
  live held = bench.rig.parts[grip.part]
  live pounds = carry.effort(bench.rig, grip, clock.is_paused)

  <path class="tether" d={picture.path([@held.position, grip.target])}/>
  <g class="effort">
    <Tag
      at={grip.target + Vector(@held.kind.half_width + 3.0, 0.0)}
      text={readings.pounds(@pounds)}
    />
  </g>
}

view Pulling(hook: Hook) {
  live way = hook.leash.course(hook.point, bench.rig.parts)

  <path class="tether" d={picture.path(@way.outline(hook.leash.route, bench.rig.parts))}/>
  <circle class="hook" transform={picture.moved_to(hook.point)} r="3.5"/>
  <g class="effort">
    <Tag at={hook.leash.target + Vector(3.5, 0.0)} text={readings.pounds(hook.pounds_pulled())}/>
  </g>
}

pub view Tag(at: Vector, text: Str) {
  live width = F64(text.char_count()) * 4.8 + 10.0

  <g class="tag" transform={picture.moved_to(at)}>
    <rect x={-@width / 2.0} y="-7.5" width={@width} height="15" rx="4"/>
    <text y="3.2">{text}</text>
  </g>
}
