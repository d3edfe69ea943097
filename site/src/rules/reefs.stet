// The reefs that can be fished. Each pool lies about a rig's length downwind of the main channel.
import ./reef { Pool, Reef, channel, disc }
import ./wind { Wind }

pub const all: List<Reef> = [home_lagoon()]

fn home_lagoon() -> Reef {
  Reef {
    name: "Home Lagoon",
    description: "Wide channels and a kind west wind.",
    wind: Wind { angle: 0.1, gustiness: 0.2, veer: 0.08 },
    main_channel: channel([
      disc(-92.0, 44.0, 13.0), disc(-88.0, 14.0, 11.0), disc(-90.0, -16.0, 10.0),
      disc(-72.0, -48.0, 9.0), disc(-38.0, -60.0, 9.0), disc(-12.0, -44.0, 10.0),
      disc(-10.0, -10.0, 14.0), disc(-14.0, 26.0, 12.0), disc(6.0, 56.0, 9.0),
      disc(48.0, 60.0, 9.0), disc(88.0, 46.0, 9.0), disc(112.0, 18.0, 9.0),
      disc(114.0, -14.0, 9.0), disc(104.0, -40.0, 11.0),
    ]),
    side_channels: channel([
      disc(-10.0, -10.0, 14.0), disc(24.0, -4.0, 25.0), disc(56.0, -14.0, 13.0),
      disc(84.0, -8.0, 7.0), disc(114.0, -14.0, 8.0),
    ]),
    pools: [
      Pool { name: "Children's Pool", water: disc(-54.0, 16.0, 9.0), fish: [:keeltail, :keeltail] },
      Pool { name: "Turtle Hole", water: disc(20.0, -46.0, 8.0), fish: [:keeltail, :agujon] },
      Pool { name: "The Mirror", water: disc(26.0, 8.0, 8.0), fish: [:agujon, :agujon] },
      Pool { name: "The Drop-off", water: disc(146.0, 18.0, 9.0), fish: [:agujon, :houndfish] },
      Pool { name: "Far Blue", water: disc(142.0, -34.0, 9.0), fish: [:houndfish] },
    ],
    islands: [
      disc(-116.0, 42.0, 11.0), disc(-118.0, 27.0, 8.0), disc(-50.0, -26.0, 10.0),
      disc(68.0, 22.0, 9.0), disc(66.0, -54.0, 12.0),
    ],
    rim_shape: 3.4,
  }
}
