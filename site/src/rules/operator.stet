// Each car has an operator, who'd like to be brought gently to his floor.
import json { Json }
import ./shaft { Floor }
import ./solver { ticks_per_second }

// Once he's at his floor, he puts up with bobbing by this many feet.
const bobbing = 1.2

pub type Mood = waiting | startled | overshot | arrived

// He keeps a strong feeling for `ticks_left`. `lift` is how much of his weight the car has stopped
// carrying, where 1 is free fall, and is negative when it presses him down.
pub data Operator { floor: Floor = 1, mood: Mood = :waiting, ticks_left: Int = 0, lift: F64 = 0.0 }
pub Operator is Json

// What the car is doing, in feet and feet a second. Its acceleration is in gravities.
pub data Ride { height: F64, speed: F64, acceleration: F64 = 0.0 }

pub fn Operator.feel(edit self, ride: Ride) {
  @lift += ((-ride.acceleration).clamp(-8.0, 8.0) - @lift) * 0.04
  miss = @miss_at(ride.height)
  speed = ride.speed.abs()
  if miss < 0.3 and speed > 7.0 {
    @react(:overshot)
  } else if @ticks_left > 0 {
    @ticks_left -= 1
  } else if speed > 12.0 or @lift.abs() > 0.8 {
    @react(:startled)
  } else {
    is_there = if @mood == :arrived { miss < bobbing } else { miss < 0.6 and speed < 1.0 }
    @mood = if is_there { :arrived } else { :waiting }
  }
}

fn Operator.react(edit self, mood: Mood) {
  @mood = mood
  @ticks_left = ticks_per_second
}

fn Operator.miss_at(self, height: F64) -> F64 { (height - shaft.level_of(@floor)).abs() }

// The floor that he's just gone past is no longer his.
pub fn Operator.send(edit self, floor: Floor) {
  if floor != @floor and @mood == :overshot { @mood = :startled }
  @floor = floor
}

// The mood that he shows. `mood` is only brought up to date while time runs, and he may have been
// sent to another floor since.
pub fn Operator.mood_at(self, height: F64) -> Mood {
  claim if result == :arrived { (height - 9.0 * F64(@floor)).abs() < 1.2 }
  claim if @mood != :arrived or (height - 9.0 * F64(@floor)).abs() < 1.2 { result == @mood }

  if @mood == :arrived and not @miss_at(height) < bobbing { :waiting } else { @mood }
}

pub fn Operator.remark(self, height: F64) -> Text {
  floor = ["Ground", "First", "Second", "Third"][@floor]
  match @mood_at(height) {
    :waiting => "{floor} floor, please."
    :startled => "Whoa!"
    :overshot => "That was my floor!"
    :arrived => "Ding! {floor} floor."
  }
}
