// Everything about a reef that stays the same during a hunt.
import ./body { Body, Fan }
import ./grid { Spot }
import ./patrol { Patrol }
import ./seabed { Seabed }

pub data Reef {
  name: Text,
  // A few lines for the list.
  story: Text,
  // One line of advice, which is shown during the hunt.
  hint: Text,
  // The number of turns in which a good route gets her home unseen.
  par: Size,
  seabed: Seabed,
  den: Spot,
  // How she lies at the start, with her head in the den.
  fan: Fan,
  crabs: List<Spot>,
  patrols: List<Patrol>,
}

pub fn Reef.has_room_for(self, body: Body) -> Bool {
  claim result == every spot in body.spots { @seabed.mapped(spot.x, spot.y) is not none }

  body.spots.all(spot => @seabed.is_open(spot))
}
