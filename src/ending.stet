// What comes out when the house is empty: everyone's values, who envies whom, and the score.
import ./family { Piles, Sibling }
import ./taste { Taste, Tastes }

pub const envy_penalty = 10

pub data Ending { tastes: Tastes, piles: Piles }

pub fn Ending.taste(self, sibling: Sibling) -> read Taste { @tastes[Int(sibling)] }

// What the owner's pile would be worth to the judge.
pub fn Ending.worth(self, judge: Sibling, owner: Sibling) -> Int {
  claim result == @tastes[Int(judge)].worth(@piles[Int(owner)])

  @taste(judge).worth(@piles[Int(owner)])
}

pub fn Ending.envies(self, judge: Sibling, owner: Sibling) -> Bool {
  spec theirs = @tastes[Int(judge)]
  claim result == (theirs.worth(@piles[Int(owner)]) > theirs.worth(@piles[Int(judge)]))

  @worth(judge, owner) > @worth(judge, judge)
}

pub fn Ending.envied_by(self, judge: Sibling) -> List<Sibling> {
  claim every owner: Sibling { result.has(owner) == @envies(judge, owner) }
  claim not result.has(judge)
  claim result.size == better_piles(self, judge)

  Sibling.all.filter(owner => @envies(judge, owner))
}

pub fn Ending.envy_count(self) -> Int {
  claim result == Sibling.all.sum(judge => better_piles(self, judge))

  Sibling.all.sum(judge => @envied_by(judge).size)
}

pub fn Ending.score(self) -> Int {
  // Each case of envy costs 10, so a pile that two people envy costs 20.
  spec yours = @tastes[Int(Sibling.you)].worth(@piles[Int(Sibling.you)])
  claim result == yours - 10 * Sibling.all.sum(judge => better_piles(self, judge))

  @worth(:you, :you) - envy_penalty * @envy_count()
}

// How many piles the judge values above their own.
spec fn better_piles(ending: Ending, judge: Sibling) -> Int {
  theirs = ending.tastes[Int(judge)]
  own = theirs.worth(ending.piles[Int(judge)])
  Sibling.all.count(owner => theirs.worth(ending.piles[Int(owner)]) > own)
}
