// All that the player may know before the ending. The screens are given this and never the game, so
// they have no way to reach a sibling's values.
import ./family { Piles, Sibling }
import ./game { Answer }
import ./house { Object, Pile, Room }
import ./rounds { OpenRound, Round }
import ./taste { Taste }

pub data Seen {
  your_taste: Taste,
  piles: Piles,
  room: Room,
  rounds: List<Round>,
  open_round: OpenRound?,  // a sibling's room, while it waits for the player's pick
  answers: List<Answer>,
  offers_left: Int,
}

pub fn Seen.pile(self, sibling: Sibling) -> read Pile { @piles[Int(sibling)] }

pub fn Seen.owner(self, object: Object) -> Sibling? { family.owner(@piles, object) }

// The objects that this sibling's stickers went on, in the finished rooms.
pub fn Seen.stickers(self, sibling: Sibling) -> List<Object> {
  picks = @rounds.flat_map(round => round.picks).filter(pick => pick.sibling == sibling)
  picks.filter_map(pick => pick.sticker)
}
