// How a made morning's flocks are spelled, as in `herring.8.2.a.dunes_common.7.1.f.clover_end`.
//
// Links, feathers and sorties are all kept by this spelling, so no change here may alter it.
import ./flocks { Flock, GullCount }
import ./lineup { Lineup, has_fair_list, is_within_limits }
import ./places { Place }
import ./setup { Entry }
import ./wording { cut_short, last_word, read_species, species_word }

table place_word(place: Place) -> Str {
  :runway_a => "a"
  :runway_b => "b"
  :runway_c => "c"
  :runway_d => "d"
  :runway_e => "e"
  :runway_f => "f"
  :hangar   => "hangar"
  :tower    => "tower"
  :terminal => "terminal"
  :cafe     => "cafe"
  :windsock => "windsock"
  :radar    => "radar"
  :clover   => "clover"
  :hay      => "hay"
  :dunes    => "dunes"
  :jetty    => "jetty"
  :rocks    => "rocks"
}

spec fn words_of(entry: Entry) -> [[u8]] {
  [
    species_word(entry.flock.species).bytes,
    signed_decimal(entry.flock.size),
    signed_decimal(entry.rank + 1),
  ] + entry.flock.favorites.map(place => place_word(place).bytes)
}

spec fn flock_spelling(entry: Entry) -> [u8] { words_of(entry).join(".") }

spec fn parts_of(entries: [Entry]) -> [[u8]] { entries.map(flock_spelling) + [last_word.bytes] }

pub spec fn spelling_of(entries: [Entry]) -> [u8] { parts_of(entries).join("_") }

fn spell_flock(entry: Entry) -> Text {
  claim result == flock_spelling(entry)

  var words: List<Text> = [
    species_word(entry.flock.species),
    "{entry.flock.size}",
    "{entry.rank + 1}",
  ]
  for place in entry.flock.favorites { words.push(place_word(place)) }
  prove words == words_of(entry)
  words.join(".")
}

pub fn spell(lineup: Lineup) -> Text {
  claim result == spelling_of(lineup.entries)

  var parts = List<Text>()
  for entry in lineup.entries { parts.push(spell_flock(entry)) }

  parts.push(last_word)
  parts.join("_")
}

pub table FlockFault | reason: Str {
  unfinished         | cut_short
  missing_words      | "A flock in the link has parts missing."
  unknown_species    | "The link has a species that doesn't come here."
  unknown_place      | "The link has a place that isn't on this airfield."
  bad_size           | "A flock has to have 1 to 12 gulls."
  bad_list           | "A flock has to list two to four different places, and start at one of them."
  bad_roster         | "A morning has to have one to eight flocks, of different species."
}

fn read_place(word: Str) -> Place? {
  claim every place: Place { (result == place) == (place_word(place) == word) }

  Place.all.first_where(place => place_word(place) == word)
}

fn read_count(word: Str) -> GullCount? {
  claim every count: GullCount { (result == count) == ("{count}" == word) }

  count = try GullCount.of(try word.to_int())
  if "{count}" == word { count } else { none }
}

fn read_places(words: [Str]) -> List<Place>? {
  claim match result {
    some(places) => places.size == words.size
      and every i in 0..words.size { place_word(places[i]) == words[i] }
    none => any word in words { read_place(word) is none }
  }

  var places = List<Place>()
  for word in words { places.push(try read_place(word)) }
  places
}

fn read_flock(text: Str) -> Entry {
  claim if succeeds { text.bytes.parts('.') == words_of(result) }
  claim every entry: Entry {
    if has_fair_list(entry) and text.bytes.parts('.') == words_of(entry) {
      succeeds and result == entry
    }
  }

  words = text.split('.').list()
  if words.size < 4 { fail FlockFault.missing_words }
  species = read_species(words[0]) else fail FlockFault.unknown_species
  size = read_count(words[1]) else fail FlockFault.bad_size
  position = read_count(words[2]) else fail FlockFault.bad_list
  favorites = read_places(words[3..]) else fail FlockFault.unknown_place
  entry = Entry { flock: Flock { species, size, favorites }, rank: position - 1 }
  if not has_fair_list(entry) { fail FlockFault.bad_list }
  entry
}

// The flocks may come in any order.
pub fn read_flocks(text: Str) -> Lineup {
  // Flocks that are within the limits are read back, in whatever order they were spelled.
  claim every entries: List<Entry> {
    if is_within_limits(entries) and text == spelling_of(entries) {
      succeeds and is_permutation(result.entries, entries)
    }
  }

  // Nothing else is read.
  claim if succeeds {
    any entries: List<Entry> {
      is_within_limits(entries)
        and text == spelling_of(entries)
        and is_permutation(result.entries, entries)
    }
  }

  parts = text.split('_').list()
  prove every meant: List<Entry> {
    if is_within_limits(meant) and text == spelling_of(meant) {
      parts == parts_of(meant)
        and every i in 0..meant.size { parts[i].bytes.parts('.') == words_of(meant[i]) }
    }
  } by {
    if is_within_limits(meant) { spelling_splits_back(meant) }
  }

  if parts.last() != last_word { fail FlockFault.unfinished }
  var entries = List<Entry>()
  for i, part in parts[..parts.size - 1] {
    invariant entries.size == i and every j in 0..i { parts[j] == flock_spelling(entries[j]) }
    invariant every meant: List<Entry> {
      if is_within_limits(meant) and text == spelling_of(meant) { entries == meant[..i] }
    }

    entry = read_flock(part)
    proof parts_rejoin(part, words_of(entry), ".")
    entries.push(entry)
  }

  prove parts == parts_of(entries)
  proof parts_rejoin(text, parts_of(entries), "_")
  Lineup.of(entries) else fail FlockFault.bad_roster
}

proof fn splits_back(words: [[u8]], mark: u8) {
  require words.size > 0 and every word in words { not word.has(mark) }
  claim words.join([mark]).parts(mark) == words

  last = words.size - 1
  if last > 0 { splits_back(words[..last], mark) }
}

proof fn joining_adds_no_underscore(words: [[u8]]) {
  require every word in words { not word.has('_') }
  claim not words.join(".").has('_')

  if words.size > 1 { joining_adds_no_underscore(words[..words.size - 1]) }
}

proof fn flock_splits_back(entry: Entry) {
  require has_fair_list(entry)
  claim flock_spelling(entry).parts('.') == words_of(entry) and not flock_spelling(entry).has('_')

  prove every word in words_of(entry) { not word.has('.') and not word.has('_') }

  // No word has either mark in it, so the marks show just where the words end.
  splits_back(words_of(entry), '.')
  joining_adds_no_underscore(words_of(entry))
}

proof fn spelling_splits_back(entries: [Entry]) {
  require is_within_limits(entries)
  claim spelling_of(entries).parts('_') == parts_of(entries)
  claim every entry in entries { flock_spelling(entry).parts('.') == words_of(entry) }

  prove every entry in entries {
    flock_spelling(entry).parts('.') == words_of(entry) and not flock_spelling(entry).has('_')
  } by {
    flock_splits_back(entry)
  }

  splits_back(parts_of(entries), '_')
}

proof fn words_tell_flocks_apart(one: Entry, other: Entry) {
  claim one == other or words_of(one) != words_of(other)
}

pub proof fn no_two_lineups_are_spelled_alike(one: Lineup, other: Lineup) {
  claim one == other or spelling_of(one.entries) != spelling_of(other.entries)

  spelling_splits_back(one.entries)
  spelling_splits_back(other.entries)
  if spelling_of(one.entries) == spelling_of(other.entries) {
    prove every i in 0..one.entries.size { one.entries[i] == other.entries[i] } by {
      prove parts_of(one.entries)[i] == parts_of(other.entries)[i]
      words_tell_flocks_apart(one.entries[i], other.entries[i])
    }
  }
}

// With `read_flocks`' claims, this says that flocks which are cut short are never read.
pub proof fn no_spelling_begins_another(short: [Entry], whole: [Entry], rest: [u8]) {
  require is_within_limits(short) and is_within_limits(whole)
  claim rest.is_empty() or spelling_of(short) + rest != spelling_of(whole)

  spelling_splits_back(whole)
  wording.nothing_follows_the_end(short.map(flock_spelling), whole.map(flock_spelling), rest)
}
