// Fits a reply to the configured length. It's never cut, since half a number reads as another
// number. Each reply has several wordings instead, and the first that fits is sent.

// Lengths are in UTF-16 units, as a text message in Bengali counts them. One such message holds 70.
pub const lowest_limit = 70
pub type Limit = Int where lowest_limit <= it
pub type Brief = Text where it.utf16_size() <= lowest_limit

pub data Wordings { preferred: List<Text> = [], last_resort: Brief }

pub fn Wordings.fit(self, limit: Limit) -> Text {
  claim result.utf16_size() <= limit

  // A wording is sent whole, and the last resort only if no other fits.
  claim if @preferred.any(wording => wording.utf16_size() <= limit) {
    @preferred.has(result)
  } else {
    result == @last_resort
  }

  for wording in @preferred {
    if wording.utf16_size() <= limit { return wording }
  }

  @last_resort
}
