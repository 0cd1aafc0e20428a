// The operator as he's drawn in his car, and what he says.
import ../rules/operator { Operator }
import ../rules/part { Part }
import ../rules/vector { Vector }
import ./picture

// His feet are at the origin. He floats and loses his cap in a fall, and is squashed by a jolt.
pub view Attendant(operator: Operator, height: F64) {
  live float = (operator.lift - 0.3).clamp(0.0, 0.7)
  live squash = 1.0 + operator.lift.clamp(-2.0, 0.0) * 0.12

  <g transform="translate(0 {(@float * -5.0).to_fixed(1)}) scale(1 {@squash.to_fixed(2)})">
    <path class="trousers" d="M-3 -15 V-2 h-2 M3 -15 V-2 h2"/>
    <path class="jacket" d="M-6.5 -13 v-13 q0 -3 3 -3 h7 q3 0 3 3 v13 Z"/>
    <path class="buttons" d="M-2 -25 v10 M2 -25 v10"/>
    <circle class="skin" cy="-34.5" r="6.5"/>
    match operator.mood_at(height) {
      :waiting => <Patient/>
      :startled | :overshot => <Alarmed/>
      :arrived => <Pleased/>
    }
    <g transform="translate(0 {(-39.0 - @float * 8.0).to_fixed(1)}) rotate({(@float * 30.0).to_fixed(0)})">
      <path class="jacket" d="M-5.5 0 v-5 h11 v5 Z"/>
      <path class="braid" d="M-5.8 -.5 h11.6"/>
    </g>
  </g>
}

view Patient() {
  <path class="sleeves" d="M-6 -26.5 l-3 6 l1 6 M6 -26.5 l3 6 l-1 6"/>
  <path class="features" d="M-2.3 -36 v1 M2.3 -36 v1 M-3.5 -31.3 q2 .4 3.5 -1.2 q1.5 1.6 3.5 1.2"/>
}

view Alarmed() {
  <path class="sleeves" d="M-6 -26.5 l-7 -3 l-2 -8 M6 -26.5 l7 -3 l2 -8"/>
  for x in [-3, 3] { <circle class="wide-eye" cx={x} cy="-35.8" r="1.5"/> }
  <ellipse cy="-31" rx="1.6" ry="2.1"/>
}

view Pleased() {
  <path class="sleeves" d="M-6 -26.5 l-3 6 l1 6 M6 -26.5 l7 -4 l-5 -7"/>
  <path
    class="features"
    d="M-3.8 -35 q1.3 -2 2.6 0 M1.2 -35 q1.3 -2 2.6 0 M-2.8 -32.2 q2.8 3 5.6 0"
  />
}

// The bubble is on the car's right, unless it would run off the picture there.
pub view Remark(car: Part, operator: Operator) {
  live remark = operator.remark(car.height())
  live width = F64(@remark.char_count()) * 4.3 + 14.0
  live side = if car.position.x > 35.8 { -1.0 } else { 1.0 }

  <g
    class="remark"
    data-mood={operator.mood_at(car.height()).name}
    transform={picture.moved_to(car.eye() + Vector(0.0, 1.3))}
  >
    <g transform="scale({@side} 1)">
      <path d="M17 6 l-2 10 l10 -10 Z"/>
      <rect x="9" y="-8" width={@width} height="16" rx="8"/>
    </g>
    <text x={@side * (9.0 + @width / 2.0)} y="3">{@remark}</text>
  </g>
}
