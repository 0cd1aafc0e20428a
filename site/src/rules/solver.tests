const up = Vector(0.0, 1.0)

// A body of two slugs that's held from above, as by a stiff rope.
fn held(speed: F64, range: Range) -> (F64, F64) {
  var bodies = [Body { velocity: up * speed, mobility: 0.5 }]
  var forces = [Force([Action { part: 0, direction: up }], 0.0, 1e-12, range)]
  solve(edit forces, edit bodies)
  (forces[0].pounds.round(), bodies[0].velocity.y.round_to(3))
}

expect held(-1.0, :one_way) == (480.0, 0.0)
expect held(1.0, :one_way) == (0.0, 1.0)
expect held(-1.0, :idle) == (0.0, -1.0)
expect held(1.0, :either_way(120.0)) == (-120.0, 0.75)

test "a force is passed along a chain" {
  var bodies = [Body { mobility: 1.0 }, Body { velocity: -up, mobility: 1.0 }]
  var forces = [
    Force([Action { part: 0, direction: up }], 0.0, 1e-12, :one_way),
    Force(
      [Action { part: 0, direction: -up }, Action { part: 1, direction: up }],
      0.0,
      1e-12,
      :one_way,
    ),
  ]
  solve(edit forces, edit bodies)
  expect forces.map(force => force.pounds.round()) == [240.0, 240.0]
}
