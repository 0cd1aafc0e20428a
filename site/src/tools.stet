import ./rules/part { Kind, Mount }

pub table Tool   | label: Str       | hint: Str {
  hand           | "Hand"           | "Drag any part or rope, even while it moves. Click a part, a spring or a rope for its details."
  rope           | "Rope"           | "Click the part that the rope should start from."
  spring         | "Spring"         | "Click the part that the spring should start from."
  fixed_pulley   | "Fixed pulley"   | "Click in the shaft to bolt a pulley to the wall."
  hanging_pulley | "Hanging pulley" | "Click to place it. It waits on a nail until there's something to hang from."
  car            | "Car"            | "Click in the shaft to drop a car. Pause first to rope it in midair."
  sandbag        | "Sandbag"        | "Click in the shaft to drop a sandbag. Pause first to rope it in midair."
  piano          | "Piano"          | "Click in the shaft to drop a piano. Pause first to rope it in midair."
  winch          | "Winch"          | "Click to place a winch, and then tie a rope to it."
  ring           | "Ring"           | "Click to bolt a ring to the wall, for a rope or a spring to hang from."
  plank          | "Plank"          | "Click to put up a plank for things to stand on."
}

// The part that a tool adds, if it adds one.
pub table supply(tool: Tool) -> (Kind, Mount)? {
  :hand or :rope or :spring => none
  :fixed_pulley             => (:pulley, :pinned)
  :hanging_pulley           => (:pulley, :waiting)
  :car                      => (:car, :loose)
  :sandbag                  => (:sandbag, :loose)
  :piano                    => (:piano, :loose)
  :winch                    => (:winch, :pinned)
  :ring                     => (:ring, :pinned)
  :plank                    => (:plank, :pinned)
}
