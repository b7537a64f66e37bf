// The small switches under the controls.
import ../state/display { Layer }
import ../state/workshop { Fitting }
import ./inputs { Choice }

pub view Tray() {
  <div class="tray">
    <div class="group">
      <span id="tool-label">"Tap a rung for"</span>
      <div class="segmented" role="group" aria-labelledby="tool-label">
        for fitting in Fitting.all {
          <Choice is_on={workshop.tool == fitting} on.pick={workshop.pick_tool(fitting)}>
            {fitting.label}
          </Choice>
        }
      </div>
    </div>
    <div class="group" role="group" aria-label="Layers">
      for layer in Layer.all {
        <label>
          <input
            type="checkbox"
            checked={display.shows(layer)}
            on.change={display.set(layer, checked)}
          />
          if layer is :guided | :free { <span class="key {layer.name}"></span> }
          {layer.label}
        </label>
      }
    </div>
  </div>
}
