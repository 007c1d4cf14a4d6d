// One outing from the den and back, a turn at a time.
import ./body { Body, Move, Patch, patch_count }
import ./color { Color }
import ./grid { Spot }
import ./reef { Reef }
import ./skin { Skin, Strokes, changed_count, repainted }

// All that the player chooses in one turn.
pub data Plan { move: Move, strokes: Strokes = [] }

pub type Outcome = hunting | home

pub table Refusal | message: Str {
  no_room         | "There's no room for her there."
  tangled         | "She can't squeeze into herself."
  over            | "This hunt is over."
}

pub type Hunt {
  pub readonly reef: Frozen<Reef>,
  pub readonly body: Body,
  pub readonly skin: Skin,
  // The crabs that she hasn't eaten yet.
  pub readonly crabs: List<Spot>,
  pub readonly turns: Size = 0,
}
  // She never lies on rock, or beyond the reef's edge.
  claim every spot in @body.spots { @reef.seabed.color_at(spot) is not none }

// She starts out matching the ground at her den.
pub fn Hunt.new(take reef: Frozen<Reef>) -> Hunt {
  body = Body.spread_from(reef.den, reef.fan)
  if not reef.has_room_for(body) { panic("a reef has no room at its den") }
  var skin = [Color.pale_sand; patch_count]
  for patch, spot in body.spots { skin[patch] = ground_at(reef, spot) }
  crabs = reef.crabs
  Hunt { reef, body, skin, crabs }
}

fn ground_at(reef: Reef, spot: Spot) -> Color {
  reef.seabed.color_at(spot) else panic("she never lies on rock")
}

pub fn Hunt.ground_under(self, patch: Patch) -> Color { ground_at(@reef, @body.spots[patch]) }

pub fn Hunt.is_wrong(self, patch: Patch) -> Bool { @skin[patch] != @ground_under(patch) }

pub fn Hunt.wrong_patches(self) -> List<Patch> { Body.patches().filter(patch => @is_wrong(patch)) }

pub fn Hunt.outcome(self) -> Outcome {
  if @crabs.is_empty() and @body.covers(@reef.den) { :home } else { :hunting }
}

// Plays one turn, and leaves this hunt as it is. A preview and the turn itself both come from here.
pub fn Hunt.after(self, plan: Plan) -> Hunt {
  // **Only two patches change color in a turn.**
  claim if succeeds { changed_count(@skin, result.skin) <= 2 }
  claim if succeeds { result.skin == repainted(@skin, plan.strokes) }

  // A move is refused only if the hunt is over or she doesn't fit.
  claim succeeds
    == (@outcome() is :hunting
      and @body.after(plan.move) is some(moved)
      and @reef.has_room_for(moved))
  claim if succeeds { some(result.body) == @body.after(plan.move) }

  if @outcome() is not :hunting { fail Refusal.over }
  body = @body.after(plan.move) else fail Refusal.tangled
  if not @reef.has_room_for(body) { fail Refusal.no_room }

  Hunt {
    reef: @reef,
    body,
    skin: repainted(@skin, plan.strokes),
    crabs: @crabs.filter(crab => not body.covers(crab)),
    turns: @turns + 1,
  }
}
