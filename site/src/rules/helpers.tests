import codec
import sha256
import ./morning { Morning }

// A line for each flock, which has all that makes the puzzle what it is.
pub fn layout(morning: Morning) -> List<Text> {
  morning.entries.map(entry => {
    places = entry.flock.favorites.map(place => "{place.name}")
    "{entry.flock.size} {entry.flock.species.name} at {places[entry.rank]}: {places.join(" ")}"
  })
}

// This changes if any of the puzzles does.
pub fn fingerprint(mornings: [Morning]) -> Text {
  text = mornings.map(morning => layout(morning).join(", ")).join("\n")
  codec.hex(sha256.sha256(text)[..6])
}
