// A random walk among a shot's smooth repairs. Moving a step from one open frame to another leaves
// the hand at the teacup, so the repairs on the way differ only in what they hit.
import random
import ./film { FrameIndex }
import ./model
import ./puppet { Joint }
import ./round { Round }

// Two nudges that add up to 0, each with its frame.
pub data Retiming { joint: Joint, nudges: List<(FrameIndex, Int)> }

// Starts from the round's repair, and returns the tries that kept the film smooth, in order.
pub fn wander(round: Round, seed: Int, tries: Int) -> List<Retiming> {
  var film = round.film, rng = random.new(seed), kept = List<Retiming>()
  (open, limit) = (round.puzzle.goal.first_open, round.puzzle.goal.jerk_limit)
  for _ in 0..tries {
    joint = Joint.all[rng.below(Joint.all.size)]
    (to, from) = (rng.between(open, 19), rng.between(open, 19))
    tried = film.turned_from(to, joint, 1).turned_from(from, joint, -1)
    if round.puzzle.jammed == joint or model.jolts(tried, limit).any(((_, at)) => at >= open) {
      continue
    }

    film = tried
    kept.push(Retiming { joint, nudges: [(to, 1), (from, -1)] })
  }

  kept
}
