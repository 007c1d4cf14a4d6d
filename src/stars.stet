// How well a hunt went.
import ./hunt { Hunt }

// Getting home earns one. Staying unseen and making par each earn another.
pub type Stars = Int where 0 <= it <= 3

// A win, as the list of reefs shows it.
pub data Score { stars: Stars, turns: Size } where stars > 0

pub fn is_unseen(hunt: Hunt) -> Bool { not hunt.was_ever_noticed }

pub fn is_within_par(hunt: Hunt) -> Bool { hunt.turns <= hunt.reef.par }

pub fn stars_for(hunt: Hunt) -> Stars {
  if hunt.outcome() is not :home { return 0 }
  1 + (if is_unseen(hunt) { 1 } else { 0 }) + (if is_within_par(hunt) { 1 } else { 0 })
}

// Returns none unless she's home.
pub fn score_for(hunt: Hunt) -> Score? {
  claim (result is not none) == (hunt.outcome() is :home)
  claim if result is some(score) {
    score.turns == hunt.turns
      and score.stars == 3 - [hunt.was_ever_noticed, hunt.turns > hunt.reef.par].count(it => it)
  }

  stars = stars_for(hunt)
  if stars == 0 { none } else { Score { stars, turns: hunt.turns } }
}

// More stars are better, and among equal stars fewer turns are. Any win is better than none.
pub spec fn is_no_worse(score: Score?, other: Score?) -> Bool {
  theirs = other else return true
  ours = score else return false
  ours.stars > theirs.stars or (ours.stars == theirs.stars and ours.turns <= theirs.turns)
}

pub fn Score.beats(self, best: Score?) -> Bool {
  claim result != is_no_worse(best, self)

  other = best else return true
  (@stars, other.turns) > (other.stars, @turns)
}

pub fn stars_text(stars: Stars) -> Text { "★".repeat(stars) + "☆".repeat(3 - stars) }
