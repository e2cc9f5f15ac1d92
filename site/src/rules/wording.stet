// What a link's two lists have in common. spelling.stet has its flocks, and position.stet has its
// sorties. Each item of either begins with a species, and `_end` follows the last.
//
// Links, feathers and sorties are all kept by these words, so no change here may alter them.
import ./flocks { Species }

pub table species_word(species: Species) -> Str {
  :black_back => "black-backs"
  :herring    => "herring"
  :iceland    => "iceland"
  :common     => "common"
  :laughing   => "laughing"
  :ring_bill  => "ring-bills"
  :kittiwake  => "kittiwakes"
  :little     => "little"
}

pub fn read_species(word: Str) -> Species? {
  claim every one: Species { (result == one) == (species_word(one) == word) }

  Species.all.first_where(one => species_word(one) == word)
}

// Without this, a link that was cut after an item or a place would still open something.
pub const last_word = "end"

pub const cut_short = "The link is cut short, or has something after its end."

spec fn ended(items: [[u8]]) -> [u8] { (items + [last_word.bytes]).join("_") }

// One list is never the beginning of another, so a list that's cut short can't be read.
pub proof fn nothing_follows_the_end(short: [[u8]], whole: [[u8]], rest: [u8]) {
  require not short.is_empty() and ended(whole).parts('_') == whole + [last_word.bytes]
  require every item in whole { not item.is_empty() and item[0] != 'e' }
  claim rest.is_empty() or ended(short) + rest != ended(whole)

  if ended(short) + rest == ended(whole) {
    items = short.join("_")
    ending = last_word.bytes + rest
    prove ended(short) == items + "_" + last_word
    prove ended(whole) == items + "_" + ending
    parts_join(items, '_', ending)
    at = items.parts('_').size
    prove (whole + [last_word.bytes])[at] == ending.parts('_')[0]

    // No item begins as the last word does, so the whole has no further one.
    prove at == whole.size
  }
}
