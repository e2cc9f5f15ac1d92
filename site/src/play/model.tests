// A plain model of the fourth morning, written from the brief. It shares no code with the game.

pub data ModelFlock { name: Text, size: Int, list: List<Text>, at: Text }

pub const fourth_morning: List<ModelFlock> = [
  ModelFlock { name: "Herring gulls", size: 8, list: ["Runway A", "Dunes", "Café"], at: "Dunes" },
  ModelFlock { name: "Common gulls", size: 7, list: ["Runway F", "Clover"], at: "Runway F" },
  ModelFlock { name: "Kittiwakes", size: 5, list: ["Runway B", "Clover", "Dunes"], at: "Clover" },
]

// Gives the chain in the page's words.
pub fn model_flush(edit flocks: List<ModelFlock>, index: Int) -> List<Text> {
  flier = copy flocks[index]
  rank = flier.list.find(flier.at) else panic("a flock is off its list")
  open = flier.list[rank + 1..].first_where(
    place => not flocks.any(other => other.at == place and other.size >= flier.size)
  )
  to: Text = open else flier.list[0]
  bumped = flocks.find_where(other => other.at == to and other.name != flier.name)
  flocks[index].at = to
  how = if to == flier.at {
    "find no room, and stay at"
  } else if open is none {
    "home to"
  } else {
    "to"
  }

  line = "{flier.size} {flier.name} {how} {to}"
  next = bumped else return [line]
  rest = model_flush(edit flocks, next)
  [line, "bumps {rest[0]}"] + rest[1..]
}

pub fn is_model_clear(flocks: [ModelFlock]) -> Bool {
  not flocks.any(flock => flock.at.starts_with("Runway"))
}

pub fn model_after(flown: [Int]) -> List<ModelFlock> {
  var flocks = fourth_morning
  for index in flown { _ = model_flush(edit flocks, index) }
  flocks
}

// A flock, by its place in the roster.
pub type Quarry = Int where 0 <= it < 3
