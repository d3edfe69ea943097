// The reefs that can be fished. Each pool lies about a rig's length downwind of the main channel.
import ./reef { Pool, Reef, channel, disc }
import ./wind { Wind }

pub const all: List<Reef> = [home_lagoon(), the_braids(), squall_passage()]

fn home_lagoon() -> Reef {
  Reef {
    name: "Home Lagoon",
    description: "Wide channels and a kind west wind.",
    wind: Wind { angle: 0.1, gustiness: 0.2, veer: 0.08 },
    main_channel: channel([
      disc(-92.0, 44.0, 13.0), disc(-88.0, 14.0, 11.0), disc(-90.0, -16.0, 10.0),
      disc(-72.0, -48.0, 9.0), disc(-38.0, -60.0, 9.0), disc(-12.0, -44.0, 10.0),
      disc(-10.0, -10.0, 14.0), disc(-14.0, 26.0, 12.0), disc(6.0, 56.0, 9.0),
      disc(48.0, 60.0, 9.0), disc(88.0, 46.0, 9.0), disc(112.0, 18.0, 9.0),
      disc(114.0, -14.0, 9.0), disc(104.0, -40.0, 11.0),
    ]),
    side_channels: channel([
      disc(-10.0, -10.0, 14.0), disc(24.0, -4.0, 25.0), disc(56.0, -14.0, 13.0),
      disc(84.0, -8.0, 7.0), disc(114.0, -14.0, 8.0),
    ]),
    pools: [
      Pool { name: "Children's Pool", water: disc(-54.0, 16.0, 9.0), fish: [:keeltail, :keeltail] },
      Pool { name: "Turtle Hole", water: disc(20.0, -46.0, 8.0), fish: [:keeltail, :agujon] },
      Pool { name: "The Mirror", water: disc(26.0, 8.0, 8.0), fish: [:agujon, :agujon] },
      Pool { name: "The Drop-off", water: disc(146.0, 18.0, 9.0), fish: [:agujon, :houndfish] },
      Pool { name: "Far Blue", water: disc(142.0, -34.0, 9.0), fish: [:houndfish] },
    ],
    islands: [
      disc(-116.0, 42.0, 11.0), disc(-118.0, 27.0, 8.0), disc(-50.0, -26.0, 10.0),
      disc(68.0, 22.0, 9.0), disc(66.0, -54.0, 12.0),
    ],
    rim_shape: 3.4,
  }
}

fn the_braids() -> Reef {
  Reef {
    name: "The Braids",
    description: "Narrow water, and a gusty east wind.",
    wind: Wind { angle: 2.95, gustiness: 0.3, veer: 0.12 },
    main_channel: channel([
      disc(96.0, -42.0, 12.0), disc(92.0, -12.0, 8.0), disc(100.0, 18.0, 7.0),
      disc(80.0, 48.0, 7.0), disc(48.0, 54.0, 7.0), disc(26.0, 32.0, 8.0),
      disc(20.0, 0.0, 7.0), disc(24.0, -32.0, 8.0), disc(4.0, -60.0, 7.0),
      disc(-34.0, -60.0, 7.0), disc(-54.0, -34.0, 7.0), disc(-48.0, -2.0, 8.0),
      disc(-52.0, 32.0, 7.0), disc(-78.0, 52.0, 7.0), disc(-108.0, 34.0, 8.0),
      disc(-116.0, 2.0, 7.0), disc(-108.0, -32.0, 10.0),
    ]),
    side_channels: channel([disc(100.0, 18.0, 6.0), disc(64.0, 12.0, 6.0), disc(26.0, 28.0, 6.0)])
      + channel([disc(20.0, 0.0, 6.0), disc(-12.0, -8.0, 6.0), disc(-48.0, 4.0, 6.0)])
      + channel([disc(-54.0, -34.0, 6.0), disc(-80.0, -44.0, 5.0), disc(-108.0, -32.0, 6.0)]),
    pools: [
      Pool { name: "Clam Garden", water: disc(58.0, -6.0, 8.0), fish: [:keeltail, :agujon] },
      Pool { name: "Heron's Eye", water: disc(-8.0, 38.0, 7.5), fish: [:keeltail, :agujon] },
      Pool { name: "The Knot", water: disc(-11.0, -26.0, 7.5), fish: [:houndfish] },
      Pool { name: "Eel Pocket", water: disc(-83.0, 5.0, 7.0), fish: [:agujon] },
      Pool { name: "Sunset Wall", water: disc(-145.0, -22.0, 9.0), fish: [:houndfish] },
    ],
    islands: [
      disc(115.0, -32.0, 9.0), disc(58.0, -46.0, 12.0), disc(-16.0, 15.0, 7.0),
      disc(-22.0, 66.0, 10.0), disc(-82.0, -22.0, 7.0),
    ],
    rim_shape: 0.6,
  }
}

fn squall_passage() -> Reef {
  Reef {
    name: "Squall Passage",
    description: "A wild wind, and pools right in your way.",
    wind: Wind { angle: 0.5, speed: 9.5, gustiness: 0.38, veer: 0.18 },
    main_channel: channel([
      disc(-104.0, -36.0, 12.0), disc(-76.0, -38.0, 12.0), disc(-44.0, -48.0, 11.0),
      disc(-10.0, -44.0, 10.0), disc(-8.0, -14.0, 11.0), disc(-36.0, 10.0, 9.0),
      disc(-62.0, 24.0, 9.0), disc(-56.0, 56.0, 8.0), disc(-22.0, 68.0, 7.0),
      disc(12.0, 50.0, 9.0), disc(34.0, 18.0, 12.0), disc(66.0, 2.0, 11.0),
      disc(94.0, -12.0, 8.0), disc(114.0, 2.0, 10.0),
    ]),
    side_channels: channel([
      disc(-76.0, -34.0, 13.0), disc(-46.0, -24.0, 24.0), disc(-12.0, -20.0, 13.0),
    ]) + channel([disc(34.0, 20.0, 13.0), disc(66.0, 26.0, 24.0), disc(110.0, 6.0, 7.0)]),
    pools: [
      Pool { name: "The Doorstep", water: disc(-45.0, -21.0, 8.0), fish: [:keeltail, :agujon] },
      Pool { name: "Rain Bowl", water: disc(23.0, -26.0, 8.0), fish: [:houndfish] },
      Pool { name: "Widow's Well", water: disc(-30.0, 41.0, 8.0), fish: [:agujon] },
      Pool { name: "The Cauldron", water: disc(66.0, 34.0, 8.5), fish: [:houndfish] },
      Pool { name: "World's Edge", water: disc(147.0, 20.0, 10.0), fish: [:houndfish, :houndfish] },
    ],
    islands: [
      disc(-108.0, -12.0, 10.0), disc(-100.0, 4.0, 8.0), disc(62.0, -44.0, 13.0),
      disc(0.0, 18.0, 8.0), disc(46.0, 64.0, 8.0),
    ],
    rim_shape: 4.1,
  }
}
