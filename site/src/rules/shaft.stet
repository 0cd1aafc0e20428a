// The size of the shaft, in feet. Its bottom left corner is the origin.

pub const width = 44.0
pub const height = 45.0
pub const story = 9.0

pub type Floor = Int where 0 <= it <= 3
pub const top_floor = 3

pub fn level_of(floor: Int) -> F64 { F64(floor) * story }

pub fn sign_for(floor: Int) -> Text {
  if floor == 0 { "G" } else { "{floor}" }
}
