fn after(rides: [Ride], ticks_each: Int = 60) -> Mood {
  var operator = Operator { floor: 2 }
  for ride in rides {
    for _ in 0..ticks_each { operator.feel(ride) }
  }

  operator.mood
}

const level = Ride { height: 18.0, speed: 0.0 }
const a_foot_high = Ride { height: 19.0, speed: 0.0 }
const flying_past = Ride { height: 18.0, speed: 20.0 }

expect after([level]) == :arrived
expect after([a_foot_high]) == :waiting
expect after([level, a_foot_high]) == :arrived
expect after([level, Ride { height: 9.0, speed: 0.0 }]) == :waiting
expect after([Ride { height: 18.0, speed: 6.0 }]) == :waiting
expect after([Ride { height: 30.0, speed: -3.0, acceleration: -1.0 }]) == :startled
expect after([flying_past, Ride { height: 22.0, speed: 20.0 }]) == :overshot
expect after([flying_past, level], ticks_each: 300) == :arrived
