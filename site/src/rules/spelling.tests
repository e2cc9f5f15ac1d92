import ./flocks { Species }

const tea = "kittiwakes.9.2.b.clover.dunes_herring.8.2.a.dunes.cafe_common.7.1.f.clover_end"

test "flocks are read in any order, and spelled in roster order" {
  read =
    read_flocks("common.7.1.f.clover_herring.8.2.a.dunes.cafe_kittiwakes.9.2.b.clover.dunes_end")
  expect read.entries == [
    setup.flock(:kittiwake, 9, [:runway_b, :clover, :dunes], at: :clover),
    setup.flock(:herring, 8, [:runway_a, :dunes, :cafe], at: :dunes),
    setup.flock(:common, 7, [:runway_f, :clover]),
  ]
  expect spell(read) == tea
}

test "a species goes by the first word of its name, and a runway place by its letter" {
  for one in Species.all {
    expect species_word(one) == one.label.cut(' ').0.lower_ascii()
  }

  for place in Place.all {
    expect place_word(place) == place.label.replace("Runway ", "").replace("é", "e").lower_ascii()
  }
}

test "a link is refused wherever it's cut short" {
  for size in 0..tea.size { expect read_flocks(tea[..size]) fails :unfinished }
}

test read_flocks {
  "little.1.1.a.hay_end."                   => fails :unfinished
  "little.1.1_end"                          => fails :missing_words
  "_end"                                    => fails :missing_words
  "little.1.1.a.hay_end_end"                => fails :missing_words
  "Little.1.1.a.hay_end"                    => fails :unknown_species
  "little.1.1.a.café_end"                   => fails :unknown_place
  "little.1.1.a.hay._end"                   => fails :unknown_place
  "little.0.1.a.hay_end"                    => fails :bad_size
  "little.13.1.a.hay_end"                   => fails :bad_size
  "little.01.1.a.hay_end"                   => fails :bad_size
  "little.99999999999999999999.1.a.hay_end" => fails :bad_size
  "little.1.0.a.hay_end"                    => fails :bad_list
  "little.1.3.a.hay_end"                    => fails :bad_list
  "little.1.1.a_end"                        => fails :bad_list
  "little.1.1.a.hay.hay_end"                => fails :bad_list
  "little.1.1.a.hay.dunes.jetty.rocks_end"  => fails :bad_list
  "end"                                     => fails :bad_roster
  "little.1.1.a.hay_little.2.1.b.dunes_end" => fails :bad_roster
}
