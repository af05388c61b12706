// The bench: a piece on its pipe or punty, and what somebody's hands are doing to it.
import math { pi, tau }
import shading { Vec2, cos, direction, mix, modulo, saturate, sin, smoothstep, vec2 }
import ./glass/cold { cold_cells, only_heated_or_colored }
import ./glass/flow
import ./glass/heat
import ./glass/piece { Piece }
import ./glass/stretch { Load, ToolForce }
import ./hands { Hands, rolling_spin }
import ./outline { Edge, Placement, Pose, bounds, outline }
import ./stage
import ./tools
import ./transfer { Transfer }

part proofs/bench

const steepest_tilt: F32 = 1.25
const lung_pascals: F32 = 3000

// The ways to lose glass other than by a tool.
pub type Mishap = burst | tear

// `spin`, `tilt`, `breath`, `effort` and `carried` each follow the hands smoothly, from 0 to 1.
// `withdrawn` is 1 when the pipe has been drawn back out of sight, to gather more glass.
// `lift` is how far the pipe has been raised, to keep the glass off the floor.
// `mishap` is how the latest step lost glass, if it did and no tool was the cause.
// `transfer` lasts for as long as the piece is seen being turned onto the punty.
// `piece_number` tells this piece from those that came before it.
pub type Bench {
  pub readonly piece: Piece,
  pub readonly piece_number: Int = 0,
  pub readonly hands: Hands = Hands {},
  pub readonly spin: F32 = rolling_spin,
  pub readonly breath: F32 = 0.0,
  pub readonly effort: F32 = 0.0,
  pub readonly mishap: Mishap? = none,
  pub readonly transfer: Transfer? = none,
  tilt: F32 = 0.0,
  turn: F32 = 0.0,
  carried: F32 = 0.0,
  lift: F32 = 0.0,
  withdrawn: F32,
}
  claim if @transfer is not none { @piece.holder == :punty }

pub fn Bench.new(take piece: Piece, withdrawn: F32 = 0) -> Bench { Bench { piece, withdrawn } }

// A fresh gather, on its way in.
pub fn Bench.next(self, take piece: Piece) -> Bench {
  claim result.piece_number > @piece_number

  Bench { piece, piece_number: @piece_number + 1, withdrawn: 1 }
}

// How far the piece is on its way to the furnace, from 0 to 1.
pub fn Bench.reheating(self) -> F32 { smoothstep(0, 1, @carried) }

// A tilted pipe is held higher, to leave the glass room to hang.
pub fn Bench.pose(self) -> Pose {
  angle = @tilt * steepest_tilt
  at_bench = vec2(-13 + 7 * sin(angle), 2 - 15 * sin(angle))
  length = @piece.cells.sum(cell => cell.shape.run)
  at_furnace = stage.furnace_at - direction(angle) * (0.6 * length)
  drawn_back = direction(angle) * (120 * @withdrawn.powi(3))
  usual = Pose { at: at_bench.mix(at_furnace, @reheating()) - drawn_back, angle, turn: @turn }
  pose = if @transfer is some(transfer) { transfer.punty_pose(usual, length) } else { usual }
  Pose { ..pose, at: pose.at - vec2(0, @lift) }
}

pub fn Bench.edges(self) -> List<Edge> { outline(@piece.cells, @pose(), @piece.holder.base_radius) }

// A press that's out of reach of the glass isn't work, and nor is only holding a tool.
pub fn Bench.is_worked_by(self, hands: Hands) -> Bool {
  hands.is_working_pipe() or @is_reached_by(hands)
}

// The tool is being pressed within reach of the glass, and its press wasn't for another piece.
pub fn Bench.is_reached_by(self, hands: Hands) -> Bool {
  if hands.tool.acts_once() and not hands.began_press_on(@piece_number) { return false }
  hands.is_pressing() and hands.aim is some(aim) and hands.tool.reaches(@edges(), aim)
}

// This is the moment for a tool that acts once: the first step of a press that began on this piece.
fn Bench.triggers_tool(self, hands: Hands) -> Bool {
  hands.began_press_on(@piece_number) and not hands.continues_press_of(@hands)
}

pub fn Bench.step(edit self, hands: Hands, seconds: F32) {
  claim @piece.comes_from(old @piece) and @piece_number == old @piece_number

  // Whatever is cold once it has had this step's heat stays as it is, on the pipe or in an offcut.
  spec ready = prepared(old self, hands, seconds).0.piece
  claim only_heated_or_colored(old @piece.cells, ready.mended(old @piece))
  claim @piece.comes_from(ready)

  // Or else the punty takes the piece, which moves no glass at any heat. It never gives one back.
  spec is_taken = old (@transfer is none and @punty_line(hands) is not none)
  claim if is_taken {
    hands.tool == :punty and hands.press is not none and @piece.is_turned_from(ready)
  } else {
    @piece.holder == old @piece.holder
      and identical(
        cold_cells(@piece.mended(ready), @piece.holder),
        cold_cells(ready.cells, ready.holder),
      )
  }

  // Only a new press that began on this very piece can cut it or take it onto the punty.
  spec is_own_new_press = hands.press is some(press)
    and press.piece_number == old @piece_number
    and not (old @hands.press is some(held) and held.number == press.number)
  claim if not is_own_new_press {
    @piece.holder == old @piece.holder and ready.offcuts.size == old @piece.offcuts.size
  }

  // And such a press of the shears always cuts, if it's in reach and there's more than a stub.
  claim if is_own_new_press and hands.tool == :shears and hands.aim is some(aim) {
    if old (@transfer is none and @piece.cells.size > 4 and tools.grip(@edges(), aim) is not none) {
      ready.offcuts.size > old @piece.offcuts.size
    }
  }

  // While it's being turned, nothing changes but its heat.
  claim if old @transfer is not none { heat.only_heated(old @piece, @piece) }

  // The shears have had their turn by then, so whatever else is lost is a mishap.
  claim (@mishap is none) == (is_taken or @piece.offcuts.size == ready.offcuts.size)
  claim (@mishap is some(:burst))
    == (ready.is_sealed() and hands.is_blowing and not @piece.is_sealed() and not is_taken)

  punty_line = @punty_line(hands)
  tool_forces = @prepare(hands, seconds)
  @mishap = none
  if @transfer is not none {
    @wait(seconds)
  } else if punty_line is some(stub) {
    @turn_onto_punty(stub)
  } else {
    risk: Mishap = if @piece.is_sealed() and hands.is_blowing { :burst } else { :tear }
    offcuts_before = @piece.offcuts.size
    flow.step(edit @piece, @load(tool_forces), seconds)
    if @piece.offcuts.size > offcuts_before { @mishap = risk }
  }

  @lift = next_lift(@lift, @edges(), seconds)
}

// Where the piece breaks from the pipe, if these hands have just pressed the punty on it.
fn Bench.punty_line(self, hands: Hands) -> Size? {
  if hands.tool != :punty or not @triggers_tool(hands) { return none }
  tools.breaking_line(@piece, try tools.grip(@edges(), try hands.aim))
}

fn Bench.turn_onto_punty(edit self, stub: Size) {
  tip = @edges()[@piece.cells.size]
  @transfer = Transfer(@pose(), Edge { ..tip, center: tip.center + vec2(0, @lift) })
  @piece.transfer(stub)

  // Seen from the other end, the piece has its droop on the other side.
  @turn += pi
}

// Lets time pass for a transfer, without moving the glass.
pub fn Bench.wait(edit self, seconds: F32) {
  if @transfer is some(transfer) { @transfer = transfer.after(seconds) }
}

// The pipe is raised as soon as the glass would touch the floor, and is let down gently.
fn next_lift(lift: F32, edges: [Edge], seconds: F32) -> F32 {
  sunk = bounds(edges, Placement {}).bottom_right.y - stage.floor_y
  max(lift + sunk, mix(lift, 0, 1.5 * seconds))
}

fn Bench.load(self, take tool_forces: List<ToolForce>) -> Load {
  angle = @tilt * steepest_tilt
  Load { hang: sin(angle), down: direction(@turn) * cos(angle), spin: @spin, tool_forces }
}

// The first half of a step, in which nothing flows.
fn Bench.prepare(edit self, hands: Hands, seconds: F32) -> List<ToolForce> {
  claim @piece.comes_from(old @piece)
  claim only_heated_or_colored(old @piece.cells, @piece.mended(old @piece))

  tool_forces = @use_tool(hands, seconds)
  @follow(hands, seconds)
  @withdrawn = saturate(@withdrawn - seconds)
  heat.cool(edit @piece, seconds)
  if @carried > 0.7 { @reheat(seconds) }
  breathe(edit @piece, hands.is_blowing, seconds)
  tool_forces
}

// This takes the place of `step` once the piece is off the pipe.
pub fn Bench.withdraw(edit self, seconds: F32) {
  claim identical(@piece, old @piece)

  @follow(Hands { tool: @hands.tool }, seconds)
  @wait(seconds)
  @withdrawn = saturate(@withdrawn + seconds)
}

// This takes the place of `step` in a pause, where a tool can be aimed or let go, but not used.
pub fn Bench.hold_still(edit self, hands: Hands, seconds: F32) {
  claim @is_still_as(old self)

  press = if hands.continues_press_of(@hands) { @hands.press } else { none }
  @hands = Hands { ..@hands, tool: hands.tool, aim: hands.aim, press }
  @follow_press(seconds)
}

// Nothing has changed since `earlier`, but for the tool that's in hand and how it's held.
pub spec fn Bench.is_still_as(self, earlier: Bench) -> Bool {
  identical(self, Bench { ..earlier, hands: @hands, effort: @effort })
}

// Some tools do their work at once. The others press on the wall, and leave the rest to its flow.
fn Bench.use_tool(edit self, hands: Hands, seconds: F32) -> List<ToolForce> {
  claim only_heated_or_colored(old @piece.cells, @piece.mended(old @piece))

  if not hands.is_pressing() or @transfer is not none { return [] }
  aim = hands.aim else return []
  edges = @edges()
  edge = tools.grip(edges, aim) else return []
  match hands.tool {
    :torch => tools.torch(edit @piece, edges, aim, seconds)
    :color(color) => tools.add_color(edit @piece, color, edge, seconds)
    :jacks => return tools.jacks(@piece.rings(), edge)
    :paddle => return tools.paddle(@piece.rings())
    :opener => if not @piece.is_sealed() { return tools.opener(@piece.rings(), edge, @spin) }
    :shears => {
      if @triggers_tool(hands) and tools.cutting_line(@piece, edge) is some(keep) {
        @piece.cut(keep)
      }
    }

    // The punty waits for the second half of the step, and takes the place of the flow.
    :punty => {}
  }

  []
}

fn Bench.follow(edit self, hands: Hands, seconds: F32) {
  @hands = hands
  @spin = mix(@spin, hands.spin, 2.5 * seconds)
  @tilt = mix(@tilt, hands.tilt, 3 * seconds)
  @breath = mix(@breath, if hands.is_blowing { 1 } else { 0 }, 8 * seconds)
  @follow_press(seconds)
  @carried = saturate(@carried + (if hands.is_reheating { seconds } else { -seconds }))
  @turn = modulo(@turn + 15 * @spin * seconds, tau)
}

fn Bench.follow_press(edit self, seconds: F32) {
  @effort = mix(@effort, if @hands.is_pressing() { 1 } else { 0 }, 14 * seconds)
}

// The furnace is gentlest by the pipe, which stays outside its mouth.
fn Bench.reheat(edit self, seconds: F32) {
  rings = @piece.rings()
  heat.warm(edit @piece, seconds, k => 0.06 + 0.2 * smoothstep(1, 9, rings[k].middle().length()))
}

// Lungs fill the hollow up to their own pressure, and it leaks back when they leave the pipe.
fn breathe(edit piece: Piece, is_blowing: Bool, seconds: F32) {
  claim if not old piece.is_sealed() { identical(piece, old piece) }

  air = F32(piece.air)
  if is_blowing {
    piece.blow(((lung_pascals - air) * 6 * seconds).to_int_clamped(0, 3000))
  } else {
    piece.vent((air * 8 * seconds).ceil().to_int_clamped(0, piece.air))
  }
}
