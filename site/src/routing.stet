// Sorts the page's events into the kinds in input.stet, and passes them on to the visitor's hands.
import widgets/shortcuts
import ./input { Input }
import ./keys { Order }
import ./question
import ./studio
import ./visitor

var keyboard = shortcuts.Listener()

// ## Keys

pub fn press_key(event: KeyEvent) {
  // Enter clicks a button again for as long as it's held, which would pass for a new press.
  if studio.is_paused and event.repeat and event.key == "Enter" { event.prevent_default() }
  order = @keyboard.press(event, keys.commands) else return
  if input_for(order, event.repeat) is some(input) { studio.heed(input) }
  match order {
    :pick_up(tool) => visitor.pick_up(tool)
    :move_tool(change) => visitor.move_tool(change)
    :use_tool => visitor.use_tool(event)
    :blow => visitor.blow(:key(event.code))
    :reheat => visitor.reheat()
    :spin(change) => visitor.change_spin(change)
    :tilt(change) => visitor.change_tilt(change)
    :pause => if not event.repeat { studio.pause_or_resume() }
  }
}

// P is Pause or Resume by turns, so `pause_or_resume` says which.
table input_for(order: Order, is_repeat: Bool) -> Input? {
  :pause                        | _     => none
  :use_tool or :blow or :reheat | false => :new_press
  :use_tool or :blow or :reheat | true  => :held_key
  _                             | _     => :setting
}

// ## The scene

pub fn press_scene(event: PointerEvent) {
  if not is_main_button(event) or question.is_just_answered { return }
  studio.heed(:new_press)
  visitor.press(event)
}

// On a Mac, a click with Ctrl is a right click too.
fn is_main_button(event: PointerEvent) -> Bool { event.button == 0 and not event.ctrl }

// ## The controls

// Every press and click on the controls but Pause comes here too, after the button has had it. One
// on the box that holds them is on its scrollbar, or between them.
pub fn touch_controls(event: PointerEvent) {
  if not event.target_is_self { studio.heed(:setting) }
}

pub fn set_spin(percent: Int) {
  studio.heed(:setting)
  visitor.set_spin(percent)
}

pub fn set_tilt(percent: Int) {
  studio.heed(:setting)
  visitor.set_tilt(percent)
}

pub fn press_blow(event: PointerEvent) {
  if not is_main_button(event) { return }
  studio.heed(:new_press)
  visitor.blow(:pointer(event.id))
}

// A pointer has had its puff already, so this is only for Enter and the space bar.
pub fn click_blow(event: PointerEvent) {
  if event.click_count != 0 { return }
  studio.heed(:new_press)
  visitor.puff()
}

pub fn click_reheat() {
  studio.heed(:new_press)
  visitor.reheat()
}
