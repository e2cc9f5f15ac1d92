// What an address asks for, and the address of a puzzle.
import time { Date }
import unicode
import url
import ./choice { Choice }
import ./daily
import ./lineup { Lineup }
import ./morning { Morning }
import ./position { is_spelled, read_sorties, spell_sorties }
import ./puzzle { Puzzle }
import ./round { Round }
import ./season
import ./source { Source }
import ./spelling { read_flocks, spell }

pub const max_title = 40
pub const untitled = "A made morning"

// This is as it was typed, so it may be blank.
pub type Title = Text where it.char_count() <= max_title

pub fn shown_title(title: Title) -> Title {
  if unicode.trim(title).is_empty() { untitled } else { title }
}

pub fn link_to(title: Title, lineup: Lineup) -> Href {
  if shown_title(title) == untitled { return "/?flocks={spell(lineup)}" }
  "/?title={title}&flocks={spell(lineup)}"
}

// Only a made morning's address has its title.
pub fn link_to_puzzle(choice: Choice, title: Title) -> Href {
  match choice {
    :morning(number) => "/?morning={number}"
    :day(date) => "/?day={date}"
    :made(lineup) => link_to(title, lineup)
  }
}

// Gives none if there's no sortie yet, or the runway is clear.
pub fn link_to_position(choice: Choice, title: Title, attempt: Round) -> Href? {
  sorties = try spell_sorties(attempt)
  link: Href = "{link_to_puzzle(choice, title)}&sorties={sorties}"
  link
}

// The puzzle that an address asks for. Only a made morning has a title there, and it comes
// `solved`, since its address is refused unless it has a par.
pub type Request {
  pub readonly choice: Choice,
  pub readonly title: Title = "",
  solved: Puzzle? = none,
}

pub data Prepared { morning: Morning, challenge: Puzzle }

// This can take a moment. It's apart from reading the address so that the page needn't do it again
// when only the sorties there change.
pub fn Request.prepare(self) -> Prepared {
  written = match @choice {
    :morning(number) => season.numbered(number)
    :day(date) => daily.morning_of(date)
    :made(lineup) => Morning {
      title: shown_title(@title),
      brief: "These flocks were placed by hand. Can you make par?",
      entries: lineup.entries,
    }
  }

  challenge = @solved else written.puzzle()
  Prepared { morning: written, challenge }
}

pub type Route = play(Request) | maker | refused(reason: Text)

const no_such_morning = "There's no such morning. They're numbered from 1 to {season.length}."

// Only a link to a position asks for any game but the player's own.
pub data Visit { route: Route, source: Source = :own_game }

// An address that asks for nothing opens the morning `by_default`.
pub fn visit_of(address: Str, by_default: season.Number) -> Visit {
  // Sorties never change which puzzle opens, and it only opens if they leave something to play.
  claim match value_of(params_of(address), "sorties") {
    none => result.route == route_of(address, by_default) and result.source == :own_game
    some(text) => result.route is :refused(_)
      or result.route == route_of(address, by_default)
        and result.route is :play(request)
        and result.source is :link(sorties)
        and is_spelled(request.prepare().challenge.start, sorties, text.utf8_lossy())
  }

  (route, params) = (route_of(address, by_default), params_of(address))
  spelled = value_of(params, "sorties") else return Visit { route }
  if ["flocks", "day", "morning"].all(name => value_of(params, name) is none) {
    return Visit { route: :refused("The link has sorties, but doesn't say of which morning.") }
  }

  :play(request) = route else return Visit { route }
  sorties = read_sorties(request.prepare().challenge, spelled.utf8_lossy()) catch fault {
    return Visit { route: :refused(fault.reason) }
  }

  Visit { route, source: :link(sorties) }
}

// What an address asks for, apart from its sorties.
pub fn route_of(address: Str, by_default: season.Number) -> Route {
  // Whatever the address says, a made morning's puzzle is its own, and has a flock to shift.
  claim if result is :play(request) and request.choice is :made(lineup) {
    start = request.prepare().challenge.start
    start.flocks == lineup.entries.map(entry => entry.flock)
      and start.ranks == lineup.entries.map(entry => entry.rank)
      and not start.is_clear()
  }

  params = params_of(address)
  if value_of(params, "flocks") is some(flocks) {
    return made_route(flocks.utf8_lossy(), value_of(params, "title") else [])
  }

  if value_of(params, "day") is some(day) {
    date = Date.parse(day.utf8_lossy()) else return :refused("There's no such date.")
    return :play(Request { choice: :day(date) })
  }

  if value_of(params, "morning") is some(morning) {
    typed = morning.utf8_lossy().to_int() else return :refused(no_such_morning)
    number = season.Number.of(typed) else return :refused(no_such_morning)
    return :play(Request { choice: :morning(number) })
  }

  if value_of(params, "title") is not none {
    return :refused("The link has a title but no flocks, so it may have been cut short.")
  }

  if value_of(params, "make") is not none { return :maker }
  :play(Request { choice: :morning(by_default) })
}

fn params_of(address: Str) -> List<url.ByteParam> {
  url.parse_query_bytes(address.cut('#').0.cut('?').1 else "", :ampersand)
}

// If a name is repeated, its first value counts.
fn value_of(params: [url.ByteParam], name: Str) -> List<u8>? {
  params.first_where(param => param.name == name.bytes)?.value
}

fn made_route(flocks: Str, title_bytes: [u8]) -> Route {
  lineup = read_flocks(flocks) catch fault { return :refused(fault.reason) }
  typed = title_bytes.utf8() else return :refused("The link's title can't be read.")
  title = Title.of(typed) else return :refused("A title can have at most {max_title} characters.")
  match lineup.judge() {
    :playable(puzzle) => :play(Request { choice: :made(lineup), title, solved: puzzle })
    :flawed(flaw) => :refused(flaw.reason())
  }
}
