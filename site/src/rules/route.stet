// The ordered list of the wheels that a rope wraps, and the side on which it passes each one.
import json { Json }
import math { pi }

pub type PartId = Int

// The way that a rope turns round a wheel, as you follow it from its start.
pub table Side     | sign: F64 {
  clockwise        | -1.0
  counterclockwise | 1.0
}

pub fn Side.opposite(self) -> Side {
  claim result != self

  if self == :clockwise { :counterclockwise } else { :clockwise }
}

// `angle` is how much of the rim the rope covers, in radians. It can be more than a full turn.
pub data Wrap { wheel: PartId, side: Side, angle: F64 = 0.0 }
pub Wrap is Json

// Only the methods here can change the list, and each says exactly what it does to it.
pub type Route { pub readonly wraps: List<Wrap> }
pub Route is Json

pub fn Route.new(take wraps: List<Wrap> = []) -> Route { Route { wraps } }

pub fn Route.wheels(self) -> List<PartId> { @wraps.map(wrap => wrap.wheel) }

// A wheel has run into the rope. Span 0 is the stretch of rope before the first wheel.
pub fn Route.catch_on(edit self, span: Size, wheel: PartId, side: Side) {
  require span <= @wraps.size
  claim @wraps.size == old @wraps.size + 1
  claim @wraps[span].wheel == wheel and @wraps[span].side == side
  claim every i, wrap in old @wraps {
    identical(@wraps[if i < span { i } else { i + 1 }], wrap)
  }

  @wraps.insert(span, Wrap { wheel, side })
}

// The rope has lifted off a wheel.
pub fn Route.lift_off(edit self, place: Size) {
  require place < @wraps.size
  claim @wraps.size == old @wraps.size - 1
  claim every i, wrap in @wraps {
    identical(wrap, (old @wraps)[if i < place { i } else { i + 1 }])
  }

  _ = @wraps.remove(place)
}

// The rope now covers more or less of a wheel's rim.
pub fn Route.bend(edit self, place: Size, angle: F64) {
  require place < @wraps.size
  claim @wraps.size == old @wraps.size
  claim every i, wrap in old @wraps {
    @wraps[i].wheel == wrap.wheel and @wraps[i].side == wrap.side
  }

  claim every i, wrap in old @wraps {
    identical(@wraps[i].angle, if i == place { angle } else { wrap.angle })
  }

  @wraps[place].angle = angle
}

// The same route, followed from its other end.
pub fn Route.reversed(self) -> Route {
  claim result.wraps.size == @wraps.size
  claim every i, wrap in result.wraps {
    wrap.wheel == @wraps[@wraps.size - 1 - i].wheel
      and wrap.side != @wraps[@wraps.size - 1 - i].side
      and identical(wrap.angle, @wraps[@wraps.size - 1 - i].angle)
  }

  Route { wraps: @wraps.reversed().map(wrap => Wrap { ..wrap, side: wrap.side.opposite() }) }
}

// Both pass the same wheels on the same sides, and neither makes a lap that the other doesn't.
pub fn Route.is_like(self, other: Route) -> Bool {
  if @wraps.size != other.wraps.size { return false }
  for i, wrap in @wraps {
    twin = other.wraps[i]
    if wrap.wheel != twin.wheel or wrap.side != twin.side { return false }
    if (wrap.angle - twin.angle).abs() > pi { return false }
  }

  true
}
