// All that the player may know before the ending. The screens are given this and never the game, so
// they have no way to reach a sibling's values.
import ./family { Piles, Sibling }
import ./game { Answer, Round }
import ./house { Object, Pile, Room }
import ./lots { Sticker }
import ./taste { Taste }

pub data Seen {
  your_taste: Taste,
  piles: Piles,
  room: Room,
  rounds: List<Round>,
  answers: List<Answer>,
  offers_left: Int,
}

pub fn Seen.pile(self, sibling: Sibling) -> read Pile { @piles[Int(sibling)] }

pub fn Seen.owner(self, object: Object) -> Sibling? { family.owner(@piles, object) }

pub fn Seen.stickers(self) -> List<Sticker> { @rounds.flat_map(round => round.stickers) }
