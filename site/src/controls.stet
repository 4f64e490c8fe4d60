// The toolbar, and the settings that it changes.
import icons { Icon }
import page
import ./fair/box_office { Bustle, usual_bustle }
import ./fair/tools { Tool }
import ./viewport { ToolbarHeight }

pub var tool = Tool.track
pub var bustle: Bustle = usual_bustle
var beats_a_minute = 150
var is_paused = false

pub live beats_a_second = if @is_paused { 0.0 } else { F64(@beats_a_minute) / 60 }

table label(choice: Tool) -> Str {
  :track => "Track"
  :ring  => "Ring"
  :tent  => "Tent"
  :swarm => "Swarm"
  :erase => "Erase"
  :pass  => "Pass"
}

table hint(choice: Tool) -> Str {
  :track => "Drag to lay two-way track, or drag a ring and watch its crowd give chase."
  :ring  => "Press a junction to hang a brass ring there. It becomes the craze."
  :tent  => "Press a junction to pitch a tent. If it can't reach a ring, it sends nobody."
  :swarm => "Hold over the tracks to pour in riders, wherever an exit is spare."
  :erase => "Drag across tracks, rings and tents to take them away."
  :pass  => "Press a rider to let it jump the queue with a golden pass."
}

pub fn measure_toolbar(window_height: F32) -> ToolbarHeight {
  ToolbarHeight {
    with_hint: window_height - top_of(".toolbar"),
    without_hint: window_height - top_of(".panel"),
  }
}

fn top_of(selector: Str) -> F32 {
  F32((page.rect(selector) else panic("there's no toolbar")).y)
}

// `children` are the controls for choosing, keeping and sending a fairground.
pub view Toolbar(can_undo: Bool, children: view(), on.undo) {
  <footer class="toolbar">
    <p class="hint">{hint(@tool)}</p>
    <div class="panel">
      <div class="segmented" role="group" aria-label="Tool">
        for choice in Tool.all {
          <button aria-pressed={choice == @tool} on.click={@tool = choice}>{label(choice)}</button>
        }
      </div>
      <label>"Crowd" <input type="range" min="0" max="10" value={edit @bustle}/></label>
      <label>
        "Tempo" <input type="range" min="30" max="360" step="30" value={edit @beats_a_minute}/>
      </label>
      <div class="together">
        <button
          class="ghost icon"
          aria-label="Pause"
          title="Pause"
          aria-pressed={@is_paused}
          on.click={@is_paused = not @is_paused}
        >
          <Icon name={if @is_paused { icons.play } else { icons.pause }}/>
        </button>
        <button
          class="ghost icon"
          aria-label="Undo"
          title="Undo"
          disabled={not can_undo}
          on.click={on.undo()}
        >
          <Icon name={icons.undo_2}/>
        </button>
      </div>
      <div class="together">children()</div>
    </div>
  </footer>
}
