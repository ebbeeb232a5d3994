// A slider that a finger can scroll the page from. The browser moves a slider's knob as soon as a
// finger lands, so those values are held back until the touch turns out not to be a scroll.
import browser

// The browser has chosen whether to scroll by the time that a finger has gone this many pixels.
const wobble = 15.0

// The mouse and the keys always mean it, and so does a finger that has gone sideways.
type Intent = setting | undecided(x: F64, y: F64, held: List<Int>) | scrolling

// A diagonal may scroll or not, so within a pixel of one, it's left to the end of the touch.
fn is_sideways(across: F64, down: F64) -> Bool {
  across.hypot(down) > wobble and across.abs() > down.abs() + 1.0
}

pub view Slider(position: Int, on.slide: Int, ...input) {
  var intent = Intent.setting
  var has_caught_page = false

  fn begin(press: PointerEvent) {
    can_scroll = press.touch or press.pen
    @intent = if can_scroll { :undecided(press.client_x, press.client_y, []) } else { :setting }
    @has_caught_page = false
  }

  // A finger that joins a scroll gets no pointerdown. One that catches the page while it's still
  // gliding gets a touchstart that can't be canceled, and isn't a tap.
  fn land(touch: Event?) {
    if @intent == :setting { @intent = :scrolling }
    @has_caught_page = touch?.cancelable == false
  }

  fn offer(wanted: Int) {
    if @intent == :setting { on.slide(wanted) }
    if edit @intent is :undecided(_, _, held) { held.push(wanted) }
  }

  fn follow(move: PointerEvent) {
    :undecided(x, y, _) = @intent else return
    if is_sideways(move.client_x - x, move.client_y - y) { let_through() }
  }

  fn let_through() {
    :undecided(_, _, held) = @intent else return
    for wanted in held { on.slide(wanted) }
    @intent = :setting
  }

  // A scroll cancels the pointer, but its finger can go on moving the knob until the touch ends.
  <input
    type="range"
    min="0"
    ...
    value={position}
    on.input={offer(value)}
    on.pointerdown={begin(event)}
    on.touchstart={land(browser.event_of(event.handle))}
    on.pointermove={follow(event)}
    on.pointerup={if not @has_caught_page { let_through() }}
    on.pointercancel={@intent = :scrolling}
    on.touchend={@intent = :setting}
    on.touchcancel={@intent = :setting}
  />
}
