const lone = "little.1.1.a.hay_end"

fn opened(address: Str) -> Text {
  visit = visit_of(address, 7)
  shown = match visit.route {
    :play(request) if request.choice is :made(_) =>
      "{shown_title(request.title)}, par {request.prepare().challenge.par()}"
    :play(request) => request.choice.saved_name()
    :maker => "maker"
    :refused(_) => "refused"
  }

  :link(sorties) = visit.source else return shown
  shown + sorties.map(flock => ", flush {flock}").join("")
}

test opened {
  "/?make"                             => "maker"
  "/?make&morning=4"                   => "morning 4"
  "/"                                  => "morning 7"
  "/?utm_source=x"                     => "morning 7"
  "/#?morning=4"                       => "morning 7"
  "/?morning=4#top"                    => "morning 4"
  "/?morning=4&morning=5&title=%FF"    => "morning 4"
  "/?morning=19&day=2027-01-08"        => "day 2027-01-08"
  "/?day=x&morning=19&flocks={lone}"   => "A made morning, par 1"
  "/?flocks={lone}&title=+%C2%A0"      => "A made morning, par 1"
  "/?title=%3Cb%3ECaf%C3%A9+%26+co&flocks={lone}" => "<b>Café & co, par 1"
  "/?title=Caf%C3&flocks={lone}"       => "refused"
  "/?morning=4&day=2027-01-08&flocks=" => "refused"
  "/?flocks"                           => "refused"
  "/?day=2027-02-30&morning=4"         => "refused"
  "/?day=&morning=4"                   => "refused"
  "/?morning="                         => "refused"
  "/?morning=0"                        => "refused"
  "/?morning=19"                       => "refused"
  "/?title="                           => "refused"
  "/?title=Tea+time&flo"               => "refused"
}

test opened {
  "/?morning=4&sorties=common_kittiwakes_end"          => "morning 4, flush 1, flush 2"
  "/?sorties=common_end&morning=4&sorties=x#top"       => "morning 4, flush 1"
  "/?morning=4#&sorties=common_end"                    => "morning 4"
  "/?morning=4&day=2027-01-08&sorties=little_end"      => "day 2027-01-08, flush 5"
  "/?flocks=little.1.1.a.b.hay_end&sorties=little_end" => "A made morning, par 2, flush 0"
  "/?flocks={lone}&sorties=little_end"                 => "refused"
  "/?morning=4&sorties"                                => "refused"
  "/?morning=4&sorties=&sorties=common_end"            => "refused"
  "/?morning=4&sorties=common%FF_end"                  => "refused"
  "/?morning=19&sorties=common_end"                    => "refused"
  "/?sorties=common_end"                               => "refused"
  "/?make&sorties=common_end"                          => "refused"
  "/?title=Tea&sorties=common_end"                     => "refused"
}

test "a title may have 40 characters, however many bytes they take" {
  letter = each("a", "é", "🪶")
  expect opened("/?title={letter.repeat(40).percent_encode()}&flocks={lone}")
    == "{letter.repeat(40)}, par 1"
  expect opened("/?title={letter.repeat(41).percent_encode()}&flocks={lone}") == "refused"
}

fn check_link(title: Title) {
  lineup = read_flocks(lone)
  :play(request) = route_of(link_to(title, lineup), 7) else panic("it didn't open")
  expect shown_title(request.title) == shown_title(title) and request.choice == :made(lineup)
}

test "a link opens with the title that it was made with" (typed: Text) {
  check_link(Title(typed.first_chars(max_title)))
}

test "so it does if the title looks like part of an address" {
  check_link(each("a&flocks=end", "1+1 = 100%", "#?/..", "%41", " a ", "..", "\n\u{0}"))
}

// Plays the picks, and has a friend open the link to where they lead.
fn check_position(start: Str, picks: [u8]) {
  route = route_of(start, 7)
  :play(request) = route else panic("there's no puzzle")
  var attempt = Round(request.prepare().challenge)
  for pick in picks { attempt.fly(Int(pick) % attempt.field.flocks.size) }

  link = link_to_position(request.choice, request.title, attempt)
  expect (link is none) == (picks.is_empty() or attempt.field.is_clear())
  if link is some(whole) {
    expect visit_of(whole, 1) == Visit { route, source: :link(attempt.flown) }
  }
}

test "a link to a position in the season opens there" (number: season.Number, picks: List<u8>) {
  check_position("/?morning={number}", picks)
}

test "so does one for a made morning, whatever its title" (typed: Text, picks: List<u8>) {
  title = "&sorties=#{typed}".first_chars(max_title).percent_encode()
  check_position("/?title={title}&flocks=little.1.1.a.b.hay_common.1.1.c.hay.dunes_end", picks)
}

test "so does one for any date" {
  check_position("/?day={each("0000-01-01", "2027-01-08", "9999-12-31")}", [5, 4, 3, 0, 0])
}

test "a link to a position is refused wherever its sorties are cut short" {
  whole = "/?morning=18&sorties=black-backs_ring-bills_end"
  expect opened(whole).starts_with("morning 18, flush ")
  for size in "/?morning=18&sorties".size..whole.size { expect opened(whole[..size]) == "refused" }
}
