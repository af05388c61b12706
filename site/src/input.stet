// Which of a visitor's inputs take the pipe from the gaffer, and which end a pause. Each of them
// also starts the gaffer's wait afresh. Whatever isn't here does none of that, such as moving the
// pointer, letting go, or dragging the controls' scrollbar.
pub table Input | takes_pipe: Bool | ends_pause: Bool {
  // Picking a tool, aiming it by the keys, setting Spin or Tilt, or any other touch of the
  // controls.
  setting       | true             | false

  // A new press of a tool, Blow or Reheat, and then each repeat of a key that's held for one.
  new_press     | true             | true
  held_key      | true             | false

  // Try it yourself is a Gather too.
  gather        | true             | true
  shelve        | true             | true
  watch_gaffer  | false            | true

  // Either answer to the question.
  answer        | true             | false

  pause         | false            | false
  resume        | false            | true
}
