// Keeps the visitors' pieces in the browser, and the same in every tab.
import storage
import ./keepsake { Collection }
import ./studio

live saved = storage.slot("shelf", Collection {}, on.outside_change: follow_other_tab())

pub fn saved_pieces() -> Collection { @saved.value }

// This watches the shelf itself, since the gaffer can put a visitor's piece there too.
task save_shelf {
  restart on studio.world.shelf.collection()

  collection = studio.world.shelf.collection()
  if collection != @saved.value { @saved.set(collection) }
}

// This would cut short a piece that's paused on show. Nothing can be shelved here until that's
// over, so it's safe to wait.
action follow_other_tab() {
  restart if running

  if studio.is_paused and studio.world.is_between_pieces {
    await until not studio.world.is_between_pieces
  }

  studio.restore(@saved.value)
}

// A tab that was asleep may have missed another's save, and mustn't write over it.
task catch_up {
  loop {
    await Window.wait_for(["visibilitychange"])
    @saved.read_again()
  }
}
