// The reefs, in the order in which they teach the game.
//
// In a map, . is sand, w is weed and c is coral, and : W C are the dark shades of those. # is rock.
import ./body { Fan }
import ./grid { Spot }
import ./patrol { Patrol }
import ./reef { Reef }
import ./seabed { Seabed }

pub fn all() -> List<Reef> {
  [
    first_crab(),
    along_the_stripe(),
    the_crack(),
    shark_shallows(),
    morays_garden(),
    against_the_grain(),
    two_kinds_of_blind(),
    the_last_rock(),
  ]
}

fn first_crab() -> Reef {
  Reef {
    name: "First Crab",
    story: """
      She carries her colors with her, and repaints only two patches a turn. Meet
      new ground with her narrow side, and two is enough.
      """,
    hint: "Press an arrow to preview a glide, and again to go. Fetch the crab, come home.",
    par: 32,
    seabed: Seabed.from_map("""
      ####....wwww########
      ##......wwwww..#####
      #.......wwwww.....##
      ........wwwww......#
      ........wwwww.......
      #.......wwwww..ccccc
      ##.....wwwwww.cccccc
      ####...wwwww##cccccc
      ######wwwww####cccc#
      """),
    den: Spot { x: 3, y: 3 },
    fan: Fan { toward: :west, side: :left },
    crabs: [Spot { x: 17, y: 7 }],
    patrols: [Patrol.new(:wrasse, 4, Spot { x: 11, y: 1 }, "vvvvv^^^^^")],
  }
}

fn along_the_stripe() -> Reef {
  Reef {
    name: "Along the Stripe",
    story: """
      Gliding along a stripe costs nothing. Crossing one leaves all six patches
      wrong at once, and these wrasses never look away.
      """,
    hint: "Along a stripe, nothing changes. Change lanes out on the sand.",
    par: 36,
    seabed: Seabed.from_map("""
      ####CCCCCCCCCCCC####
      #....wwwwwwwwww....#
      .....CCCCCCCCCC.....
      .....wwwwwwwwww.....
      .....CCCCCC##CC.....
      .....wwwwwwwwww.....
      .....CC##CCCCCC.....
      #....wwwwwwwwww....#
      ####CCCCCCCCCCCC####
      """),
    den: Spot { x: 2, y: 2 },
    fan: Fan { toward: :west, side: :left },
    crabs: [Spot { x: 12, y: 1 }, Spot { x: 11, y: 7 }],
    patrols: [
      Patrol.new(:wrasse, 8, Spot { x: 8, y: 0 }, "s"),
      Patrol.new(:wrasse, 6, Spot { x: 11, y: 8 }, "n"),
    ],
  }
}

fn the_crack() -> Reef {
  Reef {
    name: "The Crack",
    story: """
      Squeezed thin, she fits through any crack and can follow a winding ribbon of
      weed. Press e to spread out again, or to pounce.
      """,
    hint: "Squeeze with w a s d: her head leads, and the rest of her follows.",
    par: 40,
    seabed: Seabed.from_map("""
      ###...####c.:c.c:###
      #......##.:WWWWc.:c#
      .......##c.W:.WWW.:c
      .......##:cWc:.cW:.:
      #...WWWWWWWW.c.:Wc.c
      ##.....##.cWW.c:W.:#
      ###...###:.cW:WWW.c#
      ####.####c:.WWW.c:##
      ##########c:.c.:####
      """),
    den: Spot { x: 3, y: 2 },
    fan: Fan { toward: :west, side: :left },
    crabs: [Spot { x: 16, y: 3 }, Spot { x: 15, y: 6 }],
    patrols: [Patrol.new(:wrasse, 10, Spot { x: 19, y: 4 }, "w")],
  }
}

fn shark_shallows() -> Reef {
  Reef {
    name: "Shark Shallows",
    story: """
      Sharks are color-blind. She can be as gaudy as she likes here, so long as
      pale lies on pale and dark on dark.
      """,
    hint: "A shark sees only light and dark. Pale on pale is safe, whatever the hue.",
    par: 46,
    seabed: Seabed.from_map("""
      ###.WcC.:wC#WC:WC:##
      #...cW.Cw:.WC:W:C:W#
      ....wC:wC.Wc:W#C:WC:
      ....c.wW.CwC.:##W:WC
      #...wc.w:c:.Wc:.C:CW
      ##..cw.cw#C.:w.WcC:#
      ###.Wcw.cw.cw.cW:WC#
      ####c:cw.cw.cwC:WC:#
      ######W.C#w.c:WC:###
      """),
    den: Spot { x: 2, y: 2 },
    fan: Fan { toward: :west, side: :left },
    crabs: [Spot { x: 18, y: 2 }, Spot { x: 11, y: 8 }],
    patrols: [
      Patrol.new(:shark, 7, Spot { x: 8, y: 0 }, "s"),
      Patrol.new(:shark, 6, Spot { x: 11, y: 4 }, ">>>>>>>><<<<<<<<"),
    ],
  }
}

fn morays_garden() -> Reef {
  Reef {
    name: "Moray's Garden",
    story: """
      A moray looks for a line where the seabed has none. Speckles hide almost
      anything from it, and on plain ground a compact body shows fewer sides.
      """,
    hint: "A moray sees edges. Wrong patches vanish among speckles, and glare on plain.",
    par: 38,
    seabed: Seabed.from_map("""
      ###.c:w.C:w.c#w:C.##
      #...wC.cW.Cw:Wc.w:c#
      ....:.CC..ww::CC.W:.
      ....cWCC..ww::CC:wC.
      #...w.::WWCC..ww#:cw
      ##..Cw::WWCC..ww#W.#
      ###.:c.c#:w.#Cc:C.c#
      ####W.Cw:c.Ww:.Wc:##
      #####:w.Cw:c.Cw.####
      """),
    den: Spot { x: 2, y: 2 },
    fan: Fan { toward: :west, side: :left },
    crabs: [Spot { x: 11, y: 4 }, Spot { x: 18, y: 4 }],
    patrols: [
      Patrol.new(:moray, 6, Spot { x: 10, y: 8 }, "n"),
      Patrol.new(:moray, 6, Spot { x: 9, y: 0 }, "s"),
      Patrol.new(:moray, 6, Spot { x: 19, y: 2 }, "sswwwwww"),
    ],
  }
}

fn against_the_grain() -> Reef {
  Reef {
    name: "Against the Grain",
    story: """
      Every stripe lies across her way. Wait for a gap between the patrols, or
      zigzag so gently that two patches a turn can keep up.
      """,
    hint: "Dash while their backs are turned, or squeeze on a slant: two along, one across.",
    par: 50,
    seabed: Seabed.from_map("""
      ###.WcWcWcWcWcWc.###
      #...WcWcWcWcWcWc...#
      ....WcWcW##cWcWc....
      ....WcWcW##cWcWc....
      ....WcWcWcWcWcWc....
      #...WcWcWcWcWcWc....
      ##..Wc#cWcWcW#Wc...#
      ###.WcWcWcWcWcWc..##
      ####WcWcWcWcWcWc####
      """),
    den: Spot { x: 2, y: 3 },
    fan: Fan { toward: :west, side: :left },
    crabs: [Spot { x: 18, y: 3 }, Spot { x: 10, y: 8 }],
    patrols: [
      Patrol.new(:wrasse, 6, Spot { x: 7, y: 0 }, "vvvvvvvv^^^^^^^^"),
      Patrol.new(:shark, 6, Spot { x: 12, y: 8 }, "^^^^^^^^vvvvvvvv"),
      Patrol.new(:wrasse, 6, Spot { x: 15, y: 4 }, "wwwwnnwwwwss"),
    ],
  }
}

fn two_kinds_of_blind() -> Reef {
  Reef {
    name: "Two Kinds of Blind",
    story: """
      The wrasse misses a wrong shade, and the shark a wrong hue. Each pattern
      here is a road past one of them, and a trap under the other.
      """,
    hint: "One hue fools a wrasse, and one shade fools a shark. Mind where the views meet.",
    par: 46,
    seabed: Seabed.from_map("""
      ###.wWwWwWc.c.cw.###
      #...WwWwWw.w.wc.cw.#
      ....wWwWwWcwc.w.wc.w
      ....WwWwWw###c.cw.wc
      #...####cW###WwWwWw#
      ##..c.cw.cWwWwWwWwW#
      ##..wcw.cw.cwWwWwWw#
      ###.c.wcw.cwWwWwWw##
      ####wc.c.wc.wWwW####
      """),
    den: Spot { x: 2, y: 2 },
    fan: Fan { toward: :west, side: :left },
    crabs: [Spot { x: 17, y: 1 }, Spot { x: 17, y: 6 }, Spot { x: 6, y: 7 }],
    patrols: [
      Patrol.new(:wrasse, 6, Spot { x: 7, y: 0 }, "s"),
      Patrol.new(:shark, 6, Spot { x: 15, y: 0 }, "sswwss"),
      Patrol.new(:wrasse, 5, Spot { x: 14, y: 8 }, "nneenn"),
      Patrol.new(:shark, 5, Spot { x: 8, y: 8 }, "nnwwnn"),
    ],
  }
}

fn the_last_rock() -> Reef {
  Reef {
    name: "The Last Rock",
    story: """
      Three crabs, three kinds of eyes, and every pattern on the reef. She will
      leave each rock still wearing it.
      """,
    hint: "Rock blocks a view. Rest in its shadow, and dress for what comes next.",
    par: 54,
    seabed: Seabed.from_map("""
      ##..WWWWWWW##c:w.C##
      #...ccccccc##.Wc:w.#
      ....WWWWWWWWWWw.Cc:W
      ....cc##ccc##:c:#.wC
      #...WW##WWW##w.W#:c.
      ##..:.:.:.:.:.Cw.cW#
      ##.#:.:.##:.:.wwwww#
      #.CC:.:.##:.:.CCCCC#
      ##CCC.:.:.:.:#wwww##
      """),
    den: Spot { x: 2, y: 2 },
    fan: Fan { toward: :west, side: :left },
    crabs: [Spot { x: 18, y: 1 }, Spot { x: 17, y: 8 }, Spot { x: 2, y: 8 }],
    patrols: [
      Patrol.new(:wrasse, 6, Spot { x: 5, y: 1 }, ">>>>><<<<<"),
      Patrol.new(:shark, 5, Spot { x: 7, y: 5 }, ">>>>vvv<<<<^^^"),
      Patrol.new(:moray, 7, Spot { x: 19, y: 4 }, "wwwsswwwnn"),
      Patrol.new(:wrasse, 6, Spot { x: 14, y: 0 }, "sssseesss"),
    ],
  }
}
