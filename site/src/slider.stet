// A slider that a finger can scroll past. The browser's own jumps to a finger as soon as it lands,
// before anyone knows whether it's there to slide or to scroll.

// A browser has chosen between the two by the time that a finger has gone this many pixels.
const telling_distance = 16.0

pub view Slider(amount: Int, on.slide: Int, ...input) {
  // Where a finger or a pen came down, for as long as it might be scrolling.
  var landing: (F64, F64)? = none

  // The amount that it landed on, which counts only if it turns out to be a tap.
  var withheld: Int? = none

  // A finger that stops a gliding page isn't tapping either.
  task notice_scrolling {
    run while @withheld is not none

    await Window.wait_for(["scroll", "scrollend"])
    @withheld = none
  }

  fn land(event: PointerEvent) {
    @withheld = none
    @landing = if event.touch or event.pen { (event.client_x, event.client_y) } else { none }
  }

  fn follow(event: PointerEvent) {
    (x, y) = @landing else return
    (sideways, upright) = ((event.client_x - x).abs(), (event.client_y - y).abs())
    if sideways >= telling_distance and sideways > upright { @landing = none }
  }

  fn slide_to(target: Int) {
    @withheld = if @landing is none { none } else { target }
    if @landing is none { on.slide(target) }
  }

  fn lift() {
    @landing = none
    if @withheld is some(tapped) { slide_to(tapped) }
  }

  // A scroll ends the pointer's events but not the slider's, so then only the touch's end will do.
  <input
    type="range"
    value={amount}
    on.input={slide_to(value)}
    on.pointerdown={land(event)}
    on.pointermove={follow(event)}
    on.pointerup={lift()}
    on.touchend={(@landing, @withheld) = (none, none)}
    on.keydown={@landing = none}
    ...
  />
}
