// The buttons and sliders along the bottom of the page.
import icons { Icon }
import ./bench { Hands }
import ./visitor

// `hands` is what's being done to the piece now.
pub view Controls(hands: Hands) {
  <div class="controls">
    <PipeControls hands={hands}/>
  </div>
}

view PipeControls(hands: Hands) {
  <div role="group" aria-label="Pipe">
    <button
      class="primary"
      class.working={hands.is_blowing}
      on.pointerdown={visitor.keep_blowing(true)}
      on.pointerup={visitor.keep_blowing(false)}
      on.pointerleave={visitor.keep_blowing(false)}
      on.pointercancel={visitor.keep_blowing(false)}
      on.click={visitor.puff()}
    >
      <Icon name={icons.wind}/>"Blow"
    </button>
    <button class="ghost" class.working={hands.is_reheating} on.click={visitor.reheat()}>
      <Icon name={icons.sun}/>"Reheat"
    </button>
    <div class="sliders">
      <Slider label="Spin" share={hands.spin} on.slide={visitor.set_spin(value)}/>
      <Slider label="Tilt" share={hands.tilt} on.slide={visitor.set_tilt(value)}/>
    </div>
  </div>
}

view Slider(label: Str, share: F32, on.slide: Int) {
  <label>
    <span>{label}</span>
    <input
      type="range"
      min="0"
      max="100"
      step="5"
      value={(share * 100).round().to_int_clamped()}
      on.input={on.slide(value)}
    />
  </label>
}
