// What has just gone wrong, which the advice tells of for a while: a mishap, or a refused press.
import ./bench { Mishap }
import ./tools { Refusal }

const telling_seconds: F32 = 4

// For how many more seconds each kind of mishap is news, and so is the latest press that was
// refused.
pub type News {
  of_burst: F32 = 0.0,
  of_tear: F32 = 0.0,
  of_refusal: F32 = 0.0,
  pub readonly refusal: Refusal? = none,
}

pub fn News.new() -> News { News {} }

pub fn News.add_mishap(edit self, mishap: Mishap) {
  match mishap {
    :burst => @of_burst = telling_seconds
    :tear => @of_tear = telling_seconds
  }
}

// A tap is over long before the words could be read. A press that's held keeps them fresh.
pub fn News.add_refusal(edit self, refusal: Refusal, is_new_press: Bool) {
  if refusal.follows_success and not is_new_press and @refusal != refusal { return }
  (@refusal, @of_refusal) = (refusal, telling_seconds)
}

pub fn News.age(edit self, seconds: F32) {
  (@of_burst, @of_tear) = (max(@of_burst - seconds, 0), max(@of_tear - seconds, 0))
  @of_refusal = max(@of_refusal - seconds, 0)
  if @of_refusal == 0 { @refusal = none }
}

// A burst comes first, since its ragged lip can shed more glass in the very next step.
pub fn News.mishap_words(self) -> Str? {
  if @of_burst > 0 { return "The bubble burst." }
  if @of_tear > 0 { "The glass tore away." } else { none }
}
