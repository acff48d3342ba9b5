// A swap between the player and one sibling.
import ./family { Piles, Sibling, owner_count }
import ./house { Object, Pile }
import ./taste { Taste }

// The player would give some of their things to a sibling, and get some of that sibling's.
pub data Offer { to: Sibling, give: Pile, get: Pile }

pub fn Offer.is_one_sided(self) -> Bool { @give.is_empty() or @get.is_empty() }

pub fn Offer.is_possible(self, piles: Piles) -> Bool {
  @to != :you
    and not @is_one_sided()
    and piles[Int(Sibling.you)].has_all(@give)
    and piles[Int(@to)].has_all(@get)
}

pub fn Offer.your_pile_after(self, pile: Pile) -> Pile { pile.difference(@give).union(@get) }

fn Offer.their_pile_after(self, pile: Pile) -> Pile { pile.difference(@get).union(@give) }

// Whether it would leave a sibling with this taste and pile better off. A tie isn't enough.
pub fn Offer.appeals_to(self, taste: Taste, pile: Pile) -> Bool {
  taste.worth(@their_pile_after(pile)) > taste.worth(pile)
}

pub fn Offer.piles_after(self, piles: Piles) -> Piles {
  proved require @is_possible(piles)
  proved require every object: Object { owner_count(piles, object) <= 1 }

  claim is_swapped(self, piles, result)
  claim every object: Object { owner_count(result, object) == owner_count(piles, object) }

  (you, them) = (Int(Sibling.you), Int(@to))
  var after = copy piles
  after[you] = @your_pile_after(piles[you])
  after[them] = @their_pile_after(piles[them])
  after
}

// The objects that the offer names have changed hands, and nothing else has moved.
pub spec fn is_swapped(offer: Offer, before: Piles, after: Piles) -> Bool {
  every sibling: Sibling {
    every object: Object {
      after[Int(sibling)].has(object)
        == if offer.give.has(object) {
          sibling == offer.to
        } else if offer.get.has(object) {
          sibling == :you
        } else {
          before[Int(sibling)].has(object)
        }
    }
  }
}
