import ./spelling { Spelling }
import ./syntax { Syntax }

// Reads a pattern that has just one spelling.
pub fn spelling_of<Style: Syntax>(text: Str) -> Spelling {
  [only] = Style.parse(text).spellings() else panic("the pattern has several spellings")
  only
}
