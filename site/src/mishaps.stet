// The ways to lose glass other than by the shears, and what the visitor is told about them.

const telling_seconds: F32 = 4

pub type Mishap = burst | tear

// For how many more seconds each kind of mishap is news.
pub type News { of_burst: F32 = 0.0, of_tear: F32 = 0.0 }

pub fn News.new() -> News { News {} }

pub fn News.add(edit self, mishap: Mishap) {
  match mishap {
    :burst => @of_burst = telling_seconds
    :tear => @of_tear = telling_seconds
  }
}

pub fn News.age(edit self, seconds: F32) {
  (@of_burst, @of_tear) = (max(@of_burst - seconds, 0), max(@of_tear - seconds, 0))
}

// A burst comes first, since its ragged lip can shed more glass in the very next step.
pub fn News.words(self) -> Str? {
  if @of_burst > 0 { return "The bubble burst." }
  if @of_tear > 0 { "The glass tore away." } else { none }
}
