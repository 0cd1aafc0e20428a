import json
import ./damage { damaged_versions }
import ./helpers { passing, run }
import ./rig { Refusal }
import ./scenes { Scene }
import ./vector { Vector }
import ./winch

// If the shaft took more than a save may hold, the whole rig would be lost at the next reload.
test "a shaft takes 12 ropes and 12 springs, and is still sound when it's full" {
  var rig = Rig()
  for i in 0..40 { rig.add(:ring, Vector(F64(i), 30.0), :pinned) }
  for _ in 0..12 {
    rig.add_rope(1, passing([]), 40)
    rig.add_spring(1, 40)
  }

  expect rig.add_rope(1, passing([]), 40) fails Refusal.too_many
  expect rig.add_spring(1, 40) fails Refusal.too_many
  rig.cut(5)
  expect rig.add_rope(1, passing([]), 40) == 5 and is_sound(rig)
}

test "a save isn't sound if a rope or a spring names the wrong part, or a number is far out" {
  (sound, damaged) = each(
    (`"wheel":2,`, `"wheel":1,`),
    (`"start":13,`, `"start":39,`),
    (`"finish":14,`, `"finish":39,`),
    (`"start":2,`, `"start":39,`),
    (`"finish":1,`, `"finish":39,`),
    (`"speed":0`, `"speed":301`),
    (`"speed":0`, `"speed":-301`),
    (`"rest_length":3.5`, `"rest_length":-3.5`),
    (`"x":39.75`, `"x":99.75`),
  )
  saved = json.encode(Scene.three_cars.rig())
  expect is_sound(json.decode<Rig>(saved))
  expect not is_sound(json.decode<Rig>(saved.replace(sound, damaged)))
}

test "a save isn't sound if it has a rope being hauled with no winch" {
  saved = json.encode(Scene.sandbag_drop.rig())
  expect not is_sound(json.decode<Rig>(saved.replace(`"lever":"hold"`, `"lever":"haul"`)))
}

test "a save from before a drum could begin empty opens as it was" {
  rig = Scene.counterweight.rig()
  saved = json.encode(rig).replace(`,"began_empty":false`, "")
  expect saved != json.encode(rig) and json.decode_saved<Rig>(saved) == rig
}

test "a key's yard is saved as just its ticks, as it always was" {
  var rig = Scene.counterweight.rig()
  rig.set_lever(2, :haul, winch.Yard {})
  run(edit rig, 0.25)
  rig.stop_winches()
  saved = json.encode(rig.rope(2).winch)
  expect saved == `{"lever":"hold","ticks_left":74,"speed":120,"began_empty":false}`
  expect json.decode_saved<winch.Winch>(saved) == rig.rope(2).winch
}

test "a damaged save that passes as sound runs on in numbers, and loses no rope" {
  set_time_limit(5m)
  for text in damaged_versions(json.encode(each(Scene.counterweight, Scene.sandbag_drop).rig())) {
    var rig = json.try_decode<Rig>(text) else continue
    if not is_sound(rig) { continue }
    run(edit rig, 0.1)
    expect json.decode<Rig>(json.encode(rig), accepts_non_finite: false) succeeds
    expect rig.ropes.all(rope => rig.is_winch(rope.finish) or rope.stock.out == rope.stock.length)
  }
}
