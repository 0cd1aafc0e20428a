// The tools. A part can be dragged from its button into the shaft, or chosen and then placed.
import icons { Icon }
import page
import ../gestures
import ../rules/part { Part }
import ../rules/vector { Vector }
import ../tools { Tool, supply }
import ./art { Art }
import ./picture

pub view Tray() {
  <div class="tray" role="group" aria-label="Tools">
    for tool in Tool.all { <ToolButton tool={tool}/> }
  </div>
}

view ToolButton(tool: Tool) {
  <button
    class="plain tool"
    aria-pressed={gestures.tool == tool}
    on.click={if event.click_count == 0 { gestures.choose(tool) }}
    on.pointerdown={gestures.choose(tool)}
    on.pointermove={gestures.carry(over_shaft(event))}
    on.pointerup={if over_shaft(event) is some(point) { gestures.place(point) }}
    on.pointercancel={gestures.carry(none)}
  >
    <Sample tool={tool}/>
    {tool.label}
  </button>
}

fn over_shaft(event: PointerEvent) -> Vector? {
  box = try page.rect("#shaft")
  (x, y) = (event.client_x - box.x, event.client_y - box.y)
  if 0.0 <= x <= box.width and 0.0 <= y <= box.height {
    picture.point_at(x, y, box.width)
  } else {
    none
  }
}

view Sample(tool: Tool) {
  if supply(tool) is some((kind, mount)) {
    half = max(max(kind.half_width, kind.half_height), 1.0) * picture.scale + 4.0
    <svg viewBox="{-half} {-half} {half * 2.0} {half * 2.0}" aria-hidden="true">
      <Art part={Part(0, kind, Vector {}, mount)}/>
    </svg>
  } else {
    <Icon name={icons.hand}/>
  }
}
