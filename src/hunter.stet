// A hunter during a hunt: where it has got to on its round, and how suspicious it is.
import ./body { Body, Patch, patch_count }
import ./grid { Spot }
import ./patrol { Patrol }
import ./seabed { Seabed }
import ./senses { Pose, broken_sides, can_see, is_in_view, mismatch }
import ./skin { Skin }

// A hunter strikes when its suspicion reaches this.
pub const strike_level = 6

pub type Hunter {
  pub readonly patrol: Frozen<Patrol>,
  // Its position in the patrol's round.
  pub readonly step: Size = 0,
  pub readonly suspicion: Size = 0,
  // The suspicion that each patch gave it in the last turn.
  pub readonly noticed: [Size; patch_count] = [0; patch_count],
}
  claim @step < @patrol.round.size

pub fn Hunter.new(take patrol: Patrol) -> Hunter { Hunter { patrol: Frozen.of(patrol) } }

pub fn Hunter.pose(self) -> Pose { @patrol.round[@step] }

pub fn Hunter.sees(self, seabed: Seabed, spot: Spot) -> Bool {
  is_in_view(seabed, @pose(), @patrol.range, spot)
}

// A hunter that has just noticed something stays where it is for a second look.
pub fn Hunter.is_staring(self) -> Bool { @noticed.any(amount => amount > 0) }

pub fn Hunter.has_struck(self) -> Bool { @suspicion >= strike_level }

// The suspicion that a patch should give it from where it is, as README.md's table has it.
pub spec fn Hunter.fair_gain(self, seabed: Seabed, body: Body, skin: Skin, patch: Patch) -> Int {
  spot = body.spots[patch]
  worn = skin[patch]
  ground = seabed.mapped(spot.x, spot.y) else return 0
  if not can_see(seabed, @patrol.round[@step], @patrol.range, spot) { return 0 }
  match @patrol.kind {
    :wrasse => if worn.hue == ground.hue { 0 } else { 1 }
    :shark => if worn.shade == ground.shade { 0 } else { 1 }
    :moray => if worn == ground { 0 } else { broken_sides(seabed, body, patch) }
  }
}

// The hunter moves on, and then looks at her as she now lies.
pub fn Hunter.after(self, seabed: Seabed, body: Body, skin: Skin) -> Hunter {
  require every spot in body.spots { seabed.is_open(spot) }

  claim result.patrol == @patrol

  // It takes the next step of its round, unless it noticed something on the last turn.
  claim result.step
    == if @noticed.sum() > 0 {
      @step
    } else if @step + 1 < @patrol.round.size {
      @step + 1
    } else {
      0
    }

  claim every patch in 0..patch_count {
    result.noticed[patch] == result.fair_gain(seabed, body, skin, patch)
  }

  claim result.suspicion
    == if result.noticed.sum() > 0 {
      @suspicion + result.noticed.sum()
    } else {
      max(@suspicion - 1, 0)
    }

  var next = self
  if not @is_staring() { next.step = (@step + 1) % @patrol.round.size }
  for patch, spot in body.spots {
    next.noticed[patch] = if next.sees(seabed, spot) {
      mismatch(@patrol.kind, seabed, body, patch, skin[patch])
    } else {
      0
    }
  }

  next.suspicion = if next.is_staring() {
    @suspicion + next.noticed.sum()
  } else {
    max(@suspicion - 1, 0)
  }

  next
}
