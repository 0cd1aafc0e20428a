import ./helpers { run }
import ./scenes { Scene }

test "each of the piano's hanging wheels turns half as fast as the one above it" {
  var rig = Scene.piano.rig()
  rig.set_lever(6, :haul)
  run(edit rig, 4.0)
  wheels = rig.parts.values().filter(part => part.kind == :pulley)
  rim_speeds = wheels.map(wheel => (wheel.spin.per_second * 1.25).round_to(3))
  for i, expected in [0.1875, 0.375, 0.75, 1.5, 3.0, -6.0, -6.0] {
    expect rim_speeds[i].is_near(expected, 0.02)
  }
}
