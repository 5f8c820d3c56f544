// How a title match can end.

pub type Goals = Int where 0 <= it <= 99, "Enter from 0 to 99 goals."

pub data Score { champion: Goals, challenger: Goals }
  where champion != challenger, "A title match can't end in a draw."

pub type Outcome = played(Score) | forfeit

pub fn Outcome.is_defense(self) -> Bool {
  // The rules and the mutations both call this, so only this claim would notice a mistake in it.
  claim result == (self is :played(goals) and goals.challenger < goals.champion)

  match self {
    :played(score) => score.is_defense()
    :forfeit => false
  }
}

pub fn Score.is_defense(self) -> Bool { @champion > @challenger }
