// The buttons and sliders along the bottom of the page.
import icons { Icon }
import ./colors { Color }
import ./hands { Hands }
import ./routing
import ./studio
import ./tools { Tool }
import ./visitor

// They show what `hands` are doing. Pause stands apart, since using any of the others takes the
// pipe.
pub view Controls(hands: Hands) {
  <div class="controls">
    <HandControls hands={hands}/>
    <div role="group" aria-label="Time">
      <button
        class="ghost"
        data-tip={if studio.is_paused { "Go on from here" } else { "Stop the glass where it is" }}
        data-tip-keys="P"
        on.click={studio.pause_or_resume()}
        on.keydown.enter={if event.repeat { event.prevent_default() }}
      >
        if studio.is_paused {
          <Icon name={icons.play}/>"Resume"
        } else {
          <Icon name={icons.pause}/>"Pause"
        }
      </button>
    </div>
  </div>
}

view HandControls(hands: Hands) {
  <div
    class="hand-controls"
    role="presentation"
    on.pointerdown={routing.touch_controls(event)}
    on.click={routing.touch_controls(event)}
  >
    <div role="group" aria-label="Tools">
      <ToolButton
        tool={:torch}
        label="Torch"
        icon={icons.flame}
        data-tip="Heat one band of the glass"
        data-tip-keys="1"
        held={hands.tool}
      />
      <ToolButton
        tool={:jacks}
        label="Pinch"
        icon={icons.fold_vertical}
        data-tip="Squeeze a waist with the jacks"
        data-tip-keys="2"
        held={hands.tool}
      />
      <ToolButton
        tool={:paddle}
        label="Flatten"
        icon={icons.arrow_left_to_line}
        data-tip="Press the end with the paddle"
        data-tip-keys="3"
        held={hands.tool}
      />
      <ToolButton
        tool={:shears}
        label="Cut"
        icon={icons.scissors}
        data-tip="Open or trim it with the shears"
        data-tip-keys="4"
        held={hands.tool}
      />
      <ToolButton
        tool={:punty}
        label="Punty"
        icon={icons.arrow_right_left}
        data-tip="Break it from the pipe, and turn it onto a solid rod"
        data-tip-keys="5"
        held={hands.tool}
      />
      <ToolButton
        tool={:opener}
        label="Open"
        icon={icons.unfold_vertical}
        data-tip="Widen the mouth with the jacks"
        data-tip-keys="6"
        held={hands.tool}
      />
    </div>
    <Swatches held={hands.tool}/>
    <PipeControls hands={hands}/>
    <div role="group" aria-label="Piece">
      <button class="ghost" data-tip="Cool it and put it on the shelf" on.click={studio.shelve()}>
        <Icon name={icons.amphora}/>"Shelve"
      </button>
      <button class="ghost" data-tip="Start over with fresh glass" on.click={studio.gather()}>
        <Icon name={icons.rotate_ccw}/>"Gather"
      </button>
    </div>
  </div>
}

view ToolButton(tool: Tool, label: Str, icon: icons.Drawing, held: Tool, ...button) {
  <button class="ghost" aria-pressed={held == tool} on.click={visitor.pick_up(tool)} ...>
    <Icon name={icon}/>{label}
  </button>
}

view Swatches(held: Tool) {
  <div role="group" aria-label="Colors">
    for color in Color.all {
      <button
        class="ghost swatch"
        aria-label={color.label}
        data-tip={color.label}
        aria-pressed={held == :color(color)}
        on.click={visitor.pick_up(:color(color))}
      >
        <span class.lace={color == :lace} style.background-color={color.swatch}></span>
      </button>
    }
  </div>
}

view PipeControls(hands: Hands) {
  <div role="group" aria-label="Pipe">
    <button
      class="primary"
      data-tip="Press for a puff, or hold"
      data-tip-keys="B"
      class.working={hands.is_blowing}
      on.pointerdown={routing.press_blow(event)}
      on.pointerleave={visitor.lift(:pointer(event.id))}
      on.click={routing.click_blow(event)}
    >
      <Icon name={icons.wind}/>"Blow"
    </button>
    <button
      class="ghost"
      class.working={hands.is_reheating}
      data-tip="Soften it all in the furnace"
      data-tip-keys="R"
      on.click={routing.click_reheat()}
    >
      <Icon name={icons.sun}/>"Reheat"
    </button>
    <div class="sliders">
      <Slider
        name="Spin"
        data-tip="Fast flares it, and still lets it sag"
        data-tip-keys="A D"
        share={hands.spin}
        on.slide={routing.set_spin(value)}
      />
      <Slider
        name="Tilt"
        data-tip="Hang it to draw it out"
        data-tip-keys="W S"
        share={hands.tilt}
        on.slide={routing.set_tilt(value)}
      />
    </div>
  </div>
}

view Slider(name: Str, share: F32, on.slide: Int, ...label) {
  <label ...>
    <span>{name}</span>
    <input
      type="range"
      min="0"
      max="100"
      step="5"
      value={(share * 100).round().to_int_clamped()}
      on.input={on.slide(value)}
    />
  </label>
}
