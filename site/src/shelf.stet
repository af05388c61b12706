// The shelf in the window, and its rules about whose pieces stay on it.
import shading { Camera2d }
import ./keepsake { Collection, Keepsake }
import ./stage
import ./vessel { Maker, Vessel }

// The newest piece is the last.
pub type Shelf { pub readonly vessels: List<Vessel> }
  claim @vessels.size <= stage.slot_count
  claim yours_in(@vessels).size <= 7

// The visitor's pieces, from the oldest.
pub spec fn yours_in(vessels: [Vessel]) -> [Keepsake] {
  vessels.filter(vessel => vessel.maker == :visitor).map(vessel => vessel.keepsake)
}

// All the pieces that the visitor had `earlier` are still here, just as they were made.
pub spec fn Shelf.keeps_yours(self, earlier: Shelf) -> Bool {
  (now, then) = (yours_in(@vessels), yours_in(earlier.vessels))
  now.size >= then.size and identical(now[..then.size], then)
}

pub fn Shelf.new() -> Shelf { Shelf { vessels: [] } }

// The visitor's pieces can fill all the slots but one, so the gaffer's always have somewhere to go.
pub fn Shelf.has_room_for(self, maker: Maker) -> Bool {
  claim result == (maker == :gaffer or yours_in(@vessels).size < 7)

  maker == :gaffer or @vessels.count(vessel => vessel.maker == :visitor) < stage.slot_count - 1
}

// A full shelf gives up the gaffer's oldest piece.
pub fn Shelf.add(edit self, take vessel: Vessel) {
  proved require @has_room_for(vessel.maker)
  claim never panics
  claim @vessels.size <= 8 and @vessels.size >= max(old @vessels.size, 1)
  claim identical(@vessels[@vessels.size - 1], vessel)
  spec yours = yours_in(old @vessels)
  claim if vessel.maker == :gaffer { identical(yours_in(@vessels), yours) }
  claim if vessel.maker == :visitor { identical(yours_in(@vessels), yours + [vessel.keepsake]) }

  if @vessels.size == stage.slot_count {
    _ = @vessels.remove(
      @vessels.find_where(other => other.maker == :gaffer) else panic("nothing to give up")
    )
  }

  @vessels.push(vessel)
}

pub fn Shelf.give_up_your_oldest(edit self) {
  spec yours = yours_in(old @vessels)
  claim identical(yours_in(@vessels), yours[min(1, yours.size)..])

  _ = @vessels.remove(@vessels.find_where(vessel => vessel.maker == :visitor) else return)
}

pub fn Shelf.collection(self) -> Collection {
  claim identical(result.pieces[..], yours_in(@vessels))

  Collection {
    pieces: @vessels.filter(vessel => vessel.maker == :visitor).map(vessel => vessel.keepsake),
  }
}

// Sets out a saved collection in place of the visitor's pieces.
pub fn Shelf.restore(edit self, collection: Collection) {
  claim identical(yours_in(@vessels), collection.pieces[..])

  @vessels.retain(vessel => vessel.maker == :gaffer)
  for k, keepsake in collection.pieces {
    invariant identical(yours_in(@vessels), collection.pieces[..k])

    @add(Vessel.from_saved(keepsake))
  }
}

pub fn Shelf.on_show(self) -> read Vessel? { @vessels.last_where(vessel => vessel.is_on_show()) }

pub fn Shelf.step(edit self, camera: Camera2d, seconds: F32) {
  claim identical(yours_in(@vessels), yours_in(old @vessels))

  for k in 0..@vessels.size {
    @vessels[k].step(stage.slot(k, @vessels.size, camera), seconds)
  }
}

// Puts each piece straight in its place, unless it's on show.
pub fn Shelf.rearrange(edit self, camera: Camera2d) {
  claim identical(yours_in(@vessels), yours_in(old @vessels))

  for k in 0..@vessels.size { @vessels[k].jump_to(stage.slot(k, @vessels.size, camera)) }
}
