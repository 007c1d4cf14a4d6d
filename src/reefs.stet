// The reefs that the game is played on.
import ./body { Fan }
import ./grid { Spot }
import ./patrol { Patrol }
import ./reef { Reef }
import ./seabed { Seabed }

pub fn first() -> Reef {
  seabed = Seabed.from_map("""
    ####################
    #....WWWWWWWWWW....#
    .....cccccccccc.....
    .....WWWWWWWWWW.....
    .....cccccccccc.....
    .....WWWWWWWWWW.....
    .....cccccccccc.....
    #....WWWWWWWWWW....#
    ####################
    """)

  Reef {
    name: "Along the Stripe",
    hint: "Press an arrow to preview a glide, and press it again to go.",
    par: 40,
    seabed,
    den: Spot { x: 2, y: 3 },
    fan: Fan { toward: :west, side: :left },
    crabs: [Spot { x: 17, y: 6 }],
    patrols: [Patrol.new(:wrasse, 6, Spot { x: 9, y: 1 }, ">s<s")],
  }
}
