// A puzzle has two games that could be on the board: the player's own, and a link's position.
import ./puzzle { Puzzle }
import ./round { Round, is_unfinished }
import ./solver { Plan }

pub type Source = own_game | link(sorties: Plan)

// Whether a move in that game would replace a different one, which could be picked up from the
// `kept` sorties.
pub fn would_lose_game(challenge: Puzzle, kept: [Int], source: Source) -> Bool {
  claim result
    == (source is :link(linked)
      and not kept.is_empty()
      and is_unfinished(challenge.start, kept)
      and kept != linked)

  match source {
    :own_game => false
    :link(linked) => kept != linked and Round.pick_up(challenge, kept).sorties() > 0
  }
}
