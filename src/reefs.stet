// The reefs that the game is played on.
import ./seabed { Seabed }

pub fn first() -> Seabed {
  Seabed.from_map("""
    ####################
    #....WWWWWWWWWW....#
    .....cccccccccc.....
    .....WWWWWWWWWW.....
    .....cccccccccc.....
    .....WWWWWWWWWW.....
    .....cccccccccc.....
    #....WWWWWWWWWW....#
    ####################
    """)
}
