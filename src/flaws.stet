// Decides which of a plan's mistakes it's refused for.
import ./mistakes { BadPlan }

// The flaw that wins is of the first rank here. Within a rank, it's the one on the earliest line,
// and on one line, the one that was added first.
pub type Rank =
  | encoding      // The text isn't UTF-8.
  | comment       // A comment hides a line, which could be a declaration.
  | service_name  // A service is declared with a bad name, or twice.
  | statement     // Any other mistake in a line.
  | stand_in      // A service is one of its own alternatives.
  | no_services   // An export that failed and left nothing mustn't look like a safe plan.
  | cut_short     // Nor must one that was cut short, whose last line may still read as a whole one.

type Flaw { rank: Rank, problem: BadPlan }

fn Flaw.precedence(self) -> (Int, Int) {
  (Int(@rank), if @problem is :on_line(line, _) { line } else { 0 })
}

// Of those that are added, this keeps just the one that wins.
pub type Flaws { winner: Flaw? = none }

pub fn Flaws.new() -> Flaws { Flaws {} }

pub fn Flaws.is_empty(self) -> Bool { @winner is none }

pub fn Flaws.add(edit self, rank: Rank, take problem: BadPlan) {
  claim not @is_empty()

  flaw = Flaw { rank, problem }
  if @winner is some(winner) and winner.precedence() <= flaw.precedence() { return }
  @winner = flaw
}

// Adds those of a piece of the plan, whose lines count from its own first.
pub fn Flaws.add_piece(edit self, piece: Flaws, lines_before: Size) {
  flaw = piece.winner else return
  @add(flaw.rank, match flaw.problem {
    :on_line(line, mistake) => :on_line(lines_before + line, mistake)
    else => flaw.problem
  })
}

// Fails with the winner, if there's any.
pub fn Flaws.refuse(self) {
  claim succeeds == @is_empty()

  if @winner is some(flaw) { fail flaw.problem }
}

// Does so only if no flaw of this rank or a later one could take its place.
pub fn Flaws.refuse_before(self, rank: Rank) {
  if @winner is some(flaw) and Int(flaw.rank) < Int(rank) { fail flaw.problem }
}
