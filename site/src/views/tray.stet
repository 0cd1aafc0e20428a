// The tools. A part can be dragged from its button into the shaft, or chosen and then placed.
import icons { Icon }
import page
import ../gestures
import ../rules/part { Part }
import ../rules/vector { Vector }
import ../tools { Tool, supply }
import ./art { Art }
import ./picture

pub view Tray() {
  <div class="tray" role="group" aria-label="Tools">
    for tool in Tool.all { <ToolButton tool={tool}/> }
  </div>
}

view ToolButton(tool: Tool) {
  <button
    class="plain tool"
    aria-pressed={gestures.tool == tool}
    on.click={if event.click_count == 0 { gestures.choose_by_key(tool) }}
    on.pointerdown={gestures.choose(tool)}
    on.pointermove={gestures.carry(over_shaft(event))}
    on.pointerup={if over_shaft(event) is some(point) { gestures.place(point) }}
    on.pointercancel={gestures.carry(none)}
  >
    <Sample tool={tool}/>
    {tool.label}
  </button>
}

fn over_shaft(event: PointerEvent) -> Vector? {
  box = try page.rect("#shaft")
  (x, y) = (event.client_x - box.x, event.client_y - box.y)
  if 0.0 <= x <= box.width and 0.0 <= y <= box.height {
    picture.point_at(x, y, box.width)
  } else {
    none
  }
}

view Sample(tool: Tool) {
  if supply(tool) is some((kind, mount)) {
    half = max(max(kind.half_width, kind.half_height), 1.0) * picture.scale + 4.0
    <svg viewBox="{-half} {-half} {half * 2.0} {half * 2.0}" aria-hidden="true">
      <Art part={Part(0, kind, Vector {}, mount)}/>
    </svg>
  } else if tool == :rope {
    <svg viewBox="0 0 30 30" aria-hidden="true">
      <path class="cord" d="M3 25 C28 24 27 4 16 5 S6 27 27 25"/>
    </svg>
  } else if tool == :spring {
    <svg viewBox="0 0 30 30" aria-hidden="true">
      <path class="wire" d="M15 2 v4 l6 2 l-12 3 l12 3 l-12 3 l12 3 l-12 3 l6 2 v4"/>
    </svg>
  } else {
    <Icon name={icons.hand}/>
  }
}
