// The question that a visitor is asked when the shelf has no room for their piece.
import widgets/dialog

// The rest of a double click would land on whatever the question had covered.
pub live is_just_answered = linger.running

// Returns whether the answer is yes.
pub fn ask() -> Bool {
  has_agreed = await dialog.confirm(
    "Replace the oldest visitor's piece?",
    detail: "The shelf holds seven visitors' pieces, and the oldest may be someone else's.",
    accept: "Replace it",
    decline: "Not now",
    is_destructive: true,
  )

  linger()
  has_agreed
}

action linger() {
  restart if running

  await sleep(500ms)
}
