// The panel in which the maker draws the picture and circles its surprises.
import icons { Icon }
import ../board/scene { Scene }
import ../board/touch_board { Drag, TouchBoard }
import ../rules/drawing { Drawing, Surprise, all_surprises }
import ../rules/gesture { Tool }
import ../rules/grid { Side }
import ../rules/mark { Mark }
import ./studio

const sides: List<Side> = [9, 11, 13, 15]

var tool = Tool.pen

// The one that Circle comes back to after another tool.
var surprise: Surprise = 1

fn scene_of(drawing: Drawing) -> Scene {
  Scene { grid: drawing.grid, marks: drawing.shaded.map(Mark.of), stages: drawing.stages }
}

fn after(held: Drag) -> Drawing {
  used = if held.is_reversed and @tool == :pen { Tool.eraser } else { @tool }
  gesture.apply(studio.drawing, used, held.path)
}

table advice(tool: Tool) -> Str {
  :pen       => "Drag to draw. Right-click or Shift rubs out."
  :eraser    => "Drag to rub out."
  :circle(_) => "Draw a loop round the surprise. Tap a cell to move it in or out."
}

pub view Editor() {
  <section class="panel" aria-labelledby="draw-title">
    <h2 id="draw-title"><span class="step">"1"</span>"Draw it, and circle the surprises"</h2>
    <div class="toolbar tools">
      <div class="segmented" role="group" aria-label="Tool">
        <ToolButton choice={:pen}><Icon name={icons.pencil}/>"Pen"</ToolButton>
        <ToolButton choice={:eraser}><Icon name={icons.eraser}/>"Eraser"</ToolButton>
        <ToolButton choice={:circle(@surprise)}><Icon name={icons.lasso}/>"Circle"</ToolButton>
      </div>
      <button
        class="ghost icon end"
        aria-label="Undo"
        disabled={not studio.can_undo}
        on.click={studio.travel(:back)}
      >
        <Icon name={icons.undo_2}/>
      </button>
      <button
        class="ghost icon"
        aria-label="Redo"
        disabled={not studio.can_redo}
        on.click={studio.travel(:forward)}
      >
        <Icon name={icons.redo_2}/>
      </button>
    </div>
    <Easel/>
    if @tool is :circle(_) { <SurpriseChoice/> }
    <p class="small-print">{advice(@tool)}</p>
    <div class="toolbar">
      <select
        aria-label="Grid size"
        value={studio.drawing.grid.side}
        on.change={studio.redraw(studio.drawing.resized(value))}
      >
        for side in sides { <option value="{side}">"{side} × {side}"</option> }
      </select>
      <span class="muted end">"{studio.drawing.circled_count()} circled"</span>
    </div>
  </section>
}

view Easel() {
  var drag: Drag? = none

  live scene = match @drag {
    some(held) if @tool is :circle(_) => Scene {
      ..scene_of(studio.drawing),
      lasso: held.path,
      lasso_for: @surprise,
    }
    some(held) => scene_of(after(held))
    none => scene_of(studio.drawing)
  }

  <TouchBoard
    scene={@scene}
    label="Your drawing"
    drag={edit @drag}
    on.finish={studio.redraw(after(value))}
  />
}

view ToolButton(choice: Tool, children: view()) {
  <button aria-pressed={@tool == choice} on.click={@tool = choice}>children()</button>
}

view SurpriseChoice() {
  <div class="segmented fill" role="group" aria-label="Surprise to circle">
    for number in all_surprises {
      <button
        class="surprise-{number}"
        aria-pressed={@surprise == number}
        on.click={
          @surprise = number
          @tool = :circle(number)
        }
      >
        <span class="part-swatch"></span>"Surprise {number}"
      </button>
    }
  </div>
}
