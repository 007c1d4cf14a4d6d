// How well a hunt went.
import ./hunt { Hunt }

// Getting home earns one. Staying unseen and making par each earn another.
pub type Stars = Int where 0 <= it <= 3

pub fn stars_for(hunt: Hunt) -> Stars {
  if hunt.outcome() is not :home { return 0 }
  1
    + (if hunt.was_ever_noticed { 0 } else { 1 })
    + (if hunt.turns <= hunt.reef.par { 1 } else { 0 })
}

pub fn stars_text(stars: Stars) -> Text { "★".repeat(stars) + "☆".repeat(3 - stars) }
