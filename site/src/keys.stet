// The keyboard can do it all, or work the pipe with one hand while the pointer holds a tool.
import widgets/shortcuts { Command }
import ./tools { Tool }

pub type Order =
  | pick_up(Tool)
  | move_tool(Int)
  | use_tool
  | blow
  | reheat
  | spin(Int)
  | tilt(Int)
  | pause

pub const commands: List<Command<Order>> = [
  Command { id: Order.pick_up(:torch), label: "Torch", keys: "1" },
  Command { id: Order.pick_up(:jacks), label: "Pinch", keys: "2" },
  Command { id: Order.pick_up(:paddle), label: "Flatten", keys: "3" },
  Command { id: Order.pick_up(:shears), label: "Cut", keys: "4" },
  Command { id: Order.pick_up(:punty), label: "Punty", keys: "5" },
  Command { id: Order.pick_up(:opener), label: "Open", keys: "6" },
  Command { id: Order.move_tool(-2), label: "Move the tool toward the pipe", keys: "q" },
  Command { id: Order.move_tool(2), label: "Move the tool toward the tip", keys: "e" },
  Command { id: Order.use_tool, label: "Use the tool", keys: "f" },
  Command { id: Order.blow, label: "Blow", keys: "b" },
  Command { id: Order.reheat, label: "Reheat", keys: "r" },
  Command { id: Order.spin(-10), label: "Spin slower", keys: "a" },
  Command { id: Order.spin(10), label: "Spin faster", keys: "d" },
  Command { id: Order.tilt(-20), label: "Tilt up", keys: "w" },
  Command { id: Order.tilt(20), label: "Tilt down", keys: "s" },
  Command { id: Order.pause, label: "Pause or resume", keys: "p" },
]
