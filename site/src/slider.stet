// A slider that can be scrolled past. The browser's own jumps to a finger as soon as it lands,
// before anyone can tell that it's a swipe. So this leaves the browser the mouse and the keys, and
// follows a finger itself.
import browser

// These are in pixels. A tap strays less than the first, and the browser has begun any scroll by
// the second.
const tap_slack = 8.0
const drag_start = 16.0

// How far from the thumb's middle a finger can take hold of it.
const reach = 22.0

type Gesture = undecided | drag | swipe

// `x` and `y` are where it landed in the window, and `grip` is how far right of the thumb it holds.
data Finger { id: Int, x: F64, y: F64, grip: F64, gesture: Gesture = :undecided }

// A pen scrolls the page as a finger does.
pub fn can_scroll(event: PointerEvent) -> Bool { event.touch or event.pen }

fn Finger.gesture_at(self, event: PointerEvent) -> Gesture {
  if @gesture != :undecided { return @gesture }

  (across, down) = ((event.client_x - @x).abs(), (event.client_y - @y).abs())
  if down >= across and down > tap_slack { return :swipe }
  if across >= drag_start { :drag } else { :undecided }
}

// Its notches run from 0 to `max`, and its thumb should be about as wide as the slider is high.
// With `only_by_thumb`, a finger can only drag the thumb, which suits a track that isn't drawn.
pub view Slider(notch: Int, max: Int, only_by_thumb: Bool = false, on.slide: Int, ...input) {
  var finger: Finger? = none
  var is_touched = false

  fn land(event: PointerEvent) {
    @finger = none
    if not can_scroll(event) { return }

    // This keeps a tap from reaching the browser's slider as a mouse's press.
    event.prevent_default()
    thumb = event.height / 2.0 + (event.width - event.height) * F64(notch) / F64(max)
    grip = if only_by_thumb { event.x - thumb } else { 0.0 }
    if grip.abs() > reach { return }
    @finger = Finger { id: event.id, x: event.client_x, y: event.client_y, grip }
  }

  fn slide_to(event: PointerEvent, grip: F64) {
    fraction = (event.x - grip - event.height / 2.0) / (event.width - event.height)
    on.slide((fraction * F64(max)).round().to_int_clamped(0, max))
  }

  fn follow(event: PointerEvent) {
    held = @finger else return
    if held.id != event.id { return }
    gesture = held.gesture_at(event)
    @finger = Finger { ..held, gesture }
    if gesture == :drag { slide_to(event, held.grip) }
  }

  fn lift(event: PointerEvent) {
    held = @finger.take() else return
    is_tap = held.id == event.id and held.gesture == :undecided
    if is_tap and not only_by_thumb { slide_to(event, held.grip) }
  }

  <input
    type="range"
    style.touch-action="pan-y pinch-zoom"
    min="0"
    max={max}
    value={notch}
    on.input={if not @is_touched { on.slide(value) }}
    on.touchstart={
      @is_touched = true

      // A touch can't be canceled if it lands on a page that's still scrolling, to stop it.
      if browser.event_of(event.handle)?.cancelable == false { @finger = none }
    }
    on.touchend={@is_touched = false}
    on.touchcancel={@is_touched = false}
    on.pointerdown={land(event)}
    on.pointermove={follow(event)}
    on.pointerup={lift(event)}
    on.pointercancel={@finger = none}
    ...
  />
}
