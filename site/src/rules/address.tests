const lone = "little.1.1.a.hay_end"

fn opened(address: Str) -> Text {
  match route_of(address, 7) {
    :morning(number) => "morning {number}"
    :day(date) => "day {date}"
    :made(title, _, puzzle) => "{shown_title(title)}, par {puzzle.par()}"
    :maker => "maker"
    :refused(_) => "refused"
  }
}

test opened {
  "/?make"                             => "maker"
  "/?make&morning=4"                   => "morning 4"
  "/"                                  => "morning 7"
  "/?utm_source=x"                     => "morning 7"
  "/#?morning=4"                       => "morning 7"
  "/?morning=4#top"                    => "morning 4"
  "/?morning=4&morning=5&title=%FF"    => "morning 4"
  "/?morning=19&day=2027-01-08"        => "day 2027-01-08"
  "/?day=x&morning=19&flocks={lone}"   => "A made morning, par 1"
  "/?flocks={lone}&title=+%C2%A0"      => "A made morning, par 1"
  "/?title=%3Cb%3ECaf%C3%A9+%26+co&flocks={lone}" => "<b>Café & co, par 1"
  "/?title=Caf%C3&flocks={lone}"       => "refused"
  "/?morning=4&day=2027-01-08&flocks=" => "refused"
  "/?flocks"                           => "refused"
  "/?day=2027-02-30&morning=4"         => "refused"
  "/?day=&morning=4"                   => "refused"
  "/?morning="                         => "refused"
  "/?morning=0"                        => "refused"
  "/?morning=19"                       => "refused"
  "/?title="                           => "refused"
  "/?title=Tea+time&flo"               => "refused"
}

test "a title may have 40 characters, however many bytes they take" {
  letter = each("a", "é", "🪶")
  expect opened("/?title={letter.repeat(40).percent_encode()}&flocks={lone}")
    == "{letter.repeat(40)}, par 1"
  expect opened("/?title={letter.repeat(41).percent_encode()}&flocks={lone}") == "refused"
}

fn check_link(title: Title) {
  lineup = read_flocks(lone)
  :made(read_title, read_lineup, _) =
    route_of(link_to(title, lineup), 7) else panic("it didn't open")
  expect shown_title(read_title) == shown_title(title) and read_lineup == lineup
}

test "a link opens with the title that it was made with" (typed: Text) {
  check_link(Title(typed.first_chars(max_title)))
}

test "so it does if the title looks like part of an address" {
  check_link(each("a&flocks=end", "1+1 = 100%", "#?/..", "%41", " a ", "..", "\n\u{0}"))
}
