// When a target is taken from the field, the slider or the chart.
//
// A mouse or a key takes the one that it points at straight away. A finger points at one as it
// lands, before anyone knows that it isn't scrolling. So that one waits until the finger lifts or
// slides. If it scrolls, the browser cancels the press instead.
import ./score { Target }
import ./session

// A finger is sliding once it has gone this many pixels to one side, and less far up or down. By
// then the browser has decided not to scroll.
const least_slide = 16.0

// A pen counts as a finger.
type Finger = away | landed(at: PointerEvent, waiting: Target?) | sliding(from: Target)

// The press that's going on in the panel. The slider knows when it's held, but the chart doesn't.
data Press { finger: Finger = :away, holds_chart: Bool = false }

var press = Press {}

// A field holds on to what's typed in it, and would later take that as the target. So each target
// that's taken from the chart or the slider gives the field a new key.
pub var field_key = 0

pub fn take_typed(target: Target) { session.set_target(target) }

pub fn point_at(target: Target) {
  if @press.finger is :landed(at, _) {
    @press.finger = :landed(at, target)
  } else {
    session.set_target(target)
    @field_key += 1
  }
}

pub fn begin_press(pointer: PointerEvent) {
  @press.finger = if pointer.touch or pointer.pen { :landed(pointer, none) } else { :away }
}

pub fn watch_for_slide(pointer: PointerEvent) {
  if @press.finger is :landed(at, _) and is_slide(at, pointer) {
    take_waiting_target(:sliding(session.target))
  }
}

pub fn end_press() { take_waiting_target(:away) }

// A scroll takes nothing, and a slide that's interrupted is taken back.
pub fn cancel_press() {
  if @press.finger is :sliding(from) { session.set_target(from) }
  @press.finger = :away
}

// The chart hears each event of a press on it just before the panel does.
pub fn hold_chart(pointer: PointerEvent) { @press.holds_chart = pointer.button == 0 }

pub fn drag_to(target: Target?) {
  if @press.holds_chart and target is some(it) { point_at(it) }
}

pub fn release_chart(at: Target? = none) {
  drag_to(at)
  @press.holds_chart = false
}

// The finger isn't scrolling after all. `next` is what it's doing instead.
fn take_waiting_target(next: Finger) {
  if replace(edit @press.finger, next) is :landed(_, some(waiting)) { point_at(waiting) }
}

fn is_slide(from: PointerEvent, to: PointerEvent) -> Bool {
  (sideways, upright) = ((to.client_x - from.client_x).abs(), (to.client_y - from.client_y).abs())
  to.id == from.id and sideways > max(upright, least_slide)
}
