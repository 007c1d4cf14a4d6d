// One outing from the den and back, a turn at a time.
import ./body { Body, Move, Patch, patch_count }
import ./color { Color }
import ./grid { Spot }
import ./hunter { Hunter }
import ./reef { Reef }
import ./senses { broken_sides, can_see }
import ./skin { Skin, Strokes, changed_count, repainted }

// All that the player chooses in one turn.
pub data Plan { move: Move, strokes: Strokes = [] }

pub type Outcome = hunting | home | caught

pub table Refusal | message: Str {
  no_room         | "There's no room for her there."
  tangled         | "She can't squeeze into herself."
  over            | "This hunt is over."
}

pub type Hunt {
  pub readonly reef: Frozen<Reef>,
  pub readonly body: Body,
  pub readonly skin: Skin,
  // The crabs that she hasn't eaten yet.
  pub readonly crabs: List<Spot>,
  pub readonly hunters: List<Hunter>,
  pub readonly turns: Size = 0,
  pub readonly was_ever_noticed: Bool = false,
}
  // She never lies on rock, or beyond the reef's edge.
  claim every spot in @body.spots { @reef.seabed.color_at(spot) is not none }

// She starts out matching the ground at her den.
pub fn Hunt.new(take reef: Frozen<Reef>) -> Hunt {
  claim result.reef == reef and result.body.spots[0] == reef.den and result.crabs == reef.crabs
  claim every patch in 0..patch_count { not result.is_wrong(patch) }
  claim result.turns == 0 and not result.was_ever_noticed
  claim result.hunters.size == reef.patrols.size
  claim every i, hunter in result.hunters {
    hunter.patrol == Frozen.of(reef.patrols[i])
      and hunter.step == 0
      and hunter.suspicion == 0
      and hunter.noticed == [0; patch_count]
  }

  body = Body.spread_from(reef.den, reef.fan)
  if not reef.has_room_for(body) { panic("a reef has no room at its den") }
  var skin = [Color.pale_sand; patch_count]
  for patch, spot in body.spots { skin[patch] = ground_at(reef, spot) }
  crabs = reef.crabs
  hunters = reef.patrols.map(patrol => Hunter.new(patrol))
  Hunt { reef, body, skin, crabs, hunters }
}

fn ground_at(reef: Reef, spot: Spot) -> Color {
  reef.seabed.color_at(spot) else panic("she never lies on rock")
}

pub fn Hunt.ground_under(self, patch: Patch) -> Color { ground_at(@reef, @body.spots[patch]) }

pub fn Hunt.is_wrong(self, patch: Patch) -> Bool {
  claim result
    == (some(@skin[patch]) != @reef.seabed.mapped(@body.spots[patch].x, @body.spots[patch].y))

  @skin[patch] != @ground_under(patch)
}

pub fn Hunt.wrong_patches(self) -> List<Patch> { Body.patches().filter(patch => @is_wrong(patch)) }

// A patch stands out if it gave some hunter suspicion in the last turn.
pub fn Hunt.stands_out(self, patch: Patch) -> Bool {
  @hunters.any(hunter => hunter.noticed[patch] > 0)
}

// **A hunter's line lists exactly the patches in its view,** whether they match or not.
pub fn Hunt.patches_seen_by(self, hunter: Hunter) -> List<Patch> {
  claim every patch: Patch {
    result.has(patch) == can_see(
      @reef.seabed,
      hunter.patrol.round[hunter.step],
      hunter.patrol.range,
      @body.spots[patch],
    )
  }

  claim every i in 1..result.size { result[i - 1] < result[i] }

  Body.patches().filter(patch => hunter.sees(@reef.seabed, @body.spots[patch]))
}

// She has squeezed into a dead end, and can only rest.
pub fn Hunt.is_wedged(self) -> Bool {
  not Move.all_but_rest()
    .any(move => @body.after(move) is some(moved) and @reef.has_room_for(moved))
}

// A strike counts even on the turn in which she reaches the den.
pub fn Hunt.outcome(self) -> Outcome {
  claim (result is :caught) == any hunter in @hunters { hunter.suspicion >= 6 }
  claim (result is :home)
    == (result is not :caught and @crabs.size == 0 and @body.spots.has(@reef.den))

  if @hunters.any(hunter => hunter.has_struck()) { return :caught }
  if @crabs.is_empty() and @body.covers(@reef.den) { :home } else { :hunting }
}

// The patch is in the hunter's view, and differs from the ground in a way that its kind can tell.
spec fn gives_her_away(hunt: Hunt, hunter: Hunter, patch: Patch) -> Bool {
  seabed = hunt.reef.seabed
  spot = hunt.body.spots[patch]
  worn = hunt.skin[patch]
  ground = seabed.mapped(spot.x, spot.y) else return false
  can_see(seabed, hunter.patrol.round[hunter.step], hunter.patrol.range, spot)
    and match hunter.patrol.kind {
      :wrasse => worn.hue != ground.hue
      :shark => worn.shade != ground.shade
      :moray => worn != ground and broken_sides(seabed, hunt.body, patch) > 0
    }
}

// Plays one turn, and leaves this hunt as it is. A preview and the turn itself both come from here.
pub fn Hunt.after(self, plan: Plan) -> Hunt {
  // **Only two patches change color in a turn.**
  claim if succeeds { changed_count(@skin, result.skin) <= 2 }
  claim if succeeds { result.skin == repainted(@skin, plan.strokes) }

  // A move is refused only if the hunt is over or she doesn't fit.
  claim succeeds
    == (@outcome() is :hunting
      and @body.after(plan.move) is some(moved)
      and @reef.has_room_for(moved))
  claim if succeeds { some(result.body) == @body.after(plan.move) }

  // **Hunters are fair.** Each one judges her as she lies at the end of the turn.
  claim if succeeds {
    result.hunters.size == @hunters.size and every i in 0..@hunters.size {
      result.hunters[i] == @hunters[i].after(@reef.seabed, result.body, result.skin)
    }
  }

  claim if succeeds {
    every hunter in result.hunters {
      every patch in 0..patch_count {
        hunter.noticed[patch] == hunter.fair_gain(@reef.seabed, result.body, result.skin, patch)
      }
    }
  }

  // Nobody grows suspicious with nothing to show for it.
  claim if succeeds {
    every i in 0..@hunters.size {
      if result.hunters[i].suspicion > @hunters[i].suspicion {
        any patch in 0..patch_count { gives_her_away(result, result.hunters[i], patch) }
      }
    }
  }

  // What the preview marks is just what gives her away.
  claim if succeeds {
    every patch in 0..patch_count {
      result.stands_out(patch)
        == any hunter in result.hunters { gives_her_away(result, hunter, patch) }
    }
  }

  claim if succeeds { result.reef == @reef and result.turns == @turns + 1 }
  claim if succeeds {
    result.crabs == @crabs.filter(crab => not result.body.spots.has(crab))
  }

  claim if succeeds {
    result.was_ever_noticed
      == (@was_ever_noticed or any hunter in result.hunters { hunter.noticed.sum() > 0 })
  }

  if @outcome() is not :hunting { fail Refusal.over }
  body = @body.after(plan.move) else fail Refusal.tangled
  if not @reef.has_room_for(body) { fail Refusal.no_room }

  skin = repainted(@skin, plan.strokes)
  hunters = @hunters.map(hunter => hunter.after(@reef.seabed, body, skin))
  Hunt {
    reef: @reef,
    body,
    skin,
    hunters,
    crabs: @crabs.filter(crab => not body.covers(crab)),
    turns: @turns + 1,
    was_ever_noticed: @was_ever_noticed or hunters.any(hunter => hunter.is_staring()),
  }
}
