// Finished pieces. Each is held up to cool, and then takes its place on the shelf in the window.
import json { Json }
import math { pi, tau }
import shading { Camera2d, Vec2, mix, modulo, smoothstep, vec2 }
import ./glass/cell { Cell, Millidegrees }
import ./glass/heat
import ./glass/piece { Piece }
import ./glass/wall { Holder, Ring }
import ./outline { Edge, Placement, Pose, bounds, outline }
import ./stage

pub const showing_seconds: F32 = 4

// A sealed piece stands on its tip, with its mouth where the pipe was. An open one stands the other
// way up, as does any from the punty, and a plate is propped up to show its face.
pub table Form | angle: F32 | lean: F32 {
  flask        | pi / 2     | -0.2
  bottle       | pi / 2     | -0.2
  vase         | -pi / 2    | 0.25
  bowl         | -pi / 2    | 0.35
  plate        | -pi / 2    | 1.3
  gourd        | pi / 2     | -0.2
  lump         | pi / 2     | -0.2
  cup          | -pi / 2    | 0.3
}

// A neck that's only drawn out dips by about half as much as a gourd's waist must.
const shallowest_waist: F32 = 1

// This is a share of the glass's own volume. A gather's hollow is 0.38, or 0.57 after one puff.
const smallest_bubble: F32 = 2.0 / 3.0

pub fn Form.of(piece: Piece) -> Form {
  rings = piece.rings()
  if piece.is_sealed() { return closed_form(rings, wall.waist_depth(rings)) }

  slenderness = slenderness_of(rings)
  if piece.holder == :punty {
    mouth = rings[rings.size - 1].far.y / wall.widest(rings)
    if mouth < 0.5 {
      return closed_form(rings, wall.waist_depth(wall.without_lip(rings)))
    }

    if mouth >= 0.9 and 0.6 <= slenderness <= 1.2 { return :cup }
  }

  if slenderness > 0.85 { :vase } else if slenderness > 0.33 { :bowl } else { :plate }
}

fn closed_form(rings: [Ring], waist_depth: F32) -> Form {
  if waist_depth >= shallowest_waist { return :gourd }
  if wall.hollow(rings) < smallest_bubble * rings.sum(ring => ring.volume) { return :lump }
  if slenderness_of(rings) > 1.3 { :bottle } else { :flask }
}

fn slenderness_of(rings: [Ring]) -> F32 { wall.reach(rings) / (2 * wall.widest(rings)) }

pub type Maker = visitor | gaffer

// A piece as it came off its holder. `turn` is how far that had turned, which shows in a droop.
pub data Keepsake { form: Form, cells: List<Cell>, turn: F32, holder: Holder = :pipe }
  where cells.size >= 1

// A piece from the pipe is saved just as it was before there was a punty.
pub Keepsake is Json { omits_defaults = true }

// Its mouth is at the top, and leans toward the viewer.
fn Keepsake.upright(self) -> Placement {
  if @holder == :punty {
    return Placement { angle: -pi / 2, lean: @form.lean.abs(), wholeness: 1 }
  }

  Placement { angle: @form.angle, lean: @form.lean, wholeness: 1 }
}

// The visitor's pieces, from the oldest, as they're kept from one visit to the next.
pub data Collection { pieces: List<Keepsake> = [] } where pieces.size <= 7

pub Collection is Json

// A keepsake in the room, where it cools, turns and moves to its place.
pub type Vessel {
  pub readonly keepsake: Keepsake,
  pub readonly maker: Maker,
  pub readonly edges: List<Edge>,
  pub readonly placement: Placement,
  pub readonly turn: F32,
  age: F32 = 0.0,
}

// The piece as it comes off a pipe or a punty that's in this pose.
pub fn Vessel.new(piece: Piece, pose: Pose, maker: Maker) -> Vessel {
  keepsake = Keepsake {
    form: Form.of(piece),
    cells: piece.cells,
    turn: pose.turn,
    holder: piece.holder,
  }

  Vessel.of(keepsake, maker, Placement { at: pose.at, angle: pose.angle })
}

fn Vessel.of(keepsake: Keepsake, maker: Maker, placement: Placement) -> Vessel {
  edges = outline(
    keepsake.cells,
    Pose { at: Vec2.zero(), turn: keepsake.turn },
    keepsake.holder.base_radius,
  )
  Vessel { keepsake, maker, edges, placement, turn: keepsake.turn }
}

pub fn Vessel.is_on_show(self) -> Bool { @age < showing_seconds }

pub fn Vessel.hottest(self) -> Millidegrees {
  @edges.map(edge => (edge.degrees * 1000).to_int_clamped()).max() else 0
}

// How brightly the lamp is lit behind a piece that's on show, from 0 to 1.
pub fn Vessel.limelight(self) -> F32 {
  smoothstep(0.3, 1.6, @age) * smoothstep(showing_seconds + 0.4, showing_seconds - 0.2, @age)
}

// Stands the piece upright on `foot`, as large as will fit in `room`.
fn Vessel.standing(self, foot: Vec2, room: Vec2, largest: F32) -> Placement {
  upright = @keepsake.upright()
  box = bounds(@edges, upright)
  size = box.bottom_right - box.top_left
  scale = min(largest, min(room.x / size.x, room.y / size.y))
  Placement { ..upright, at: foot - (box.bottom_right - vec2(size.x / 2, 0)) * scale, scale }
}

fn Vessel.held_up(self) -> Placement {
  standing = @standing(stage.show_at, vec2(34, 28), 1.2)
  height = stage.show_at.y - bounds(@edges, standing).top_left.y
  Placement { ..standing, at: standing.at + vec2(0, height / 2) }
}

fn Vessel.step(edit self, slot: stage.Slot, seconds: F32) {
  @age += seconds
  @turn = modulo(@turn + 0.25 * seconds, tau)
  share = 1 - (-3 * seconds).exp()
  for edit edge in @edges {
    edge.degrees = mix(edge.degrees, heat.room_degrees, 1 - (-0.4 * seconds).exp())
  }

  goal = if @is_on_show() { Placement { ..@held_up(), backlight: 0.8 } } else { @shelved_in(slot) }
  @placement = @placement.mix(goal, share)
}

fn Vessel.shelved_in(self, slot: stage.Slot) -> Placement {
  Placement { ..@standing(slot.foot, slot.room, 0.6), backlight: 1 }
}

// The newest piece is the last.
pub type Shelf { pub readonly vessels: List<Vessel> }
  claim @vessels.size <= stage.slot_count
  claim yours_in(@vessels).size <= 7

// The visitor's pieces, from the oldest.
pub spec fn yours_in(vessels: [Vessel]) -> [Keepsake] {
  vessels.filter(vessel => vessel.maker == :visitor).map(vessel => vessel.keepsake)
}

// All the pieces that the visitor had `earlier` are still here, just as they were made.
pub spec fn Shelf.keeps_yours(self, earlier: Shelf) -> Bool {
  (now, then) = (yours_in(@vessels), yours_in(earlier.vessels))
  now.size >= then.size and identical(now[..then.size], then)
}

pub fn Shelf.new() -> Shelf { Shelf { vessels: [] } }

// The visitor's pieces can fill all the slots but one, so the gaffer's always have somewhere to go.
pub fn Shelf.has_room_for(self, maker: Maker) -> Bool {
  claim result == (maker == :gaffer or yours_in(@vessels).size < 7)

  maker == :gaffer or @vessels.count(vessel => vessel.maker == :visitor) < stage.slot_count - 1
}

// A full shelf gives up the gaffer's oldest piece.
pub fn Shelf.add(edit self, take vessel: Vessel) {
  proved require @has_room_for(vessel.maker)
  claim never panics
  claim @vessels.size <= 8 and @vessels.size >= max(old @vessels.size, 1)
  claim identical(@vessels[@vessels.size - 1], vessel)
  spec yours = yours_in(old @vessels)
  claim if vessel.maker == :gaffer { identical(yours_in(@vessels), yours) }
  claim if vessel.maker == :visitor { identical(yours_in(@vessels), yours + [vessel.keepsake]) }

  if @vessels.size == stage.slot_count {
    _ = @vessels.remove(
      @vessels.find_where(other => other.maker == :gaffer) else panic("nothing to give up")
    )
  }

  @vessels.push(vessel)
}

pub fn Shelf.give_up_your_oldest(edit self) {
  spec yours = yours_in(old @vessels)
  claim identical(yours_in(@vessels), yours[min(1, yours.size)..])

  _ = @vessels.remove(@vessels.find_where(vessel => vessel.maker == :visitor) else return)
}

pub fn Shelf.collection(self) -> Collection {
  claim identical(result.pieces[..], yours_in(@vessels))

  Collection {
    pieces: @vessels.filter(vessel => vessel.maker == :visitor).map(vessel => vessel.keepsake),
  }
}

// Sets out a saved collection in place of the visitor's pieces.
pub fn Shelf.restore(edit self, collection: Collection) {
  claim identical(yours_in(@vessels), collection.pieces[..])

  @vessels.retain(vessel => vessel.maker == :gaffer)
  for k, keepsake in collection.pieces {
    invariant identical(yours_in(@vessels), collection.pieces[..k])

    @add(Vessel.of(keepsake, :visitor, Placement {}))
  }
}

pub fn Shelf.on_show(self) -> read Vessel? { @vessels.last_where(vessel => vessel.is_on_show()) }

pub fn Shelf.step(edit self, camera: Camera2d, seconds: F32) {
  claim identical(yours_in(@vessels), yours_in(old @vessels))

  for k in 0..@vessels.size {
    @vessels[k].step(stage.slot(k, @vessels.size, camera), seconds)
  }
}

// Puts each piece straight in its place, unless it's on show.
pub fn Shelf.rearrange(edit self, camera: Camera2d) {
  claim identical(yours_in(@vessels), yours_in(old @vessels))

  for k in 0..@vessels.size {
    if @vessels[k].is_on_show() { continue }
    @vessels[k].placement = @vessels[k].shelved_in(stage.slot(k, @vessels.size, camera))
  }
}
