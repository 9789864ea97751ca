// Times the merger on whole matches, and the planner on very large networks.
import ./loads { Mode, time_chain, time_feed, time_grid, time_reroute }

fn main() {
  for mode in Mode.all {
    time_feed<[u8; 1316]>(
      "100 Mb/s for 90 minutes, as bytes",
      mode,
      10_000,
      90 * 60,
      n => [u8.wrap(n); 1316],
      bytes => bytes[1315],
    )
    time_feed<[u8; 1316]>(
      "10 Gb/s for 30 seconds, as bytes",
      mode,
      1_000_000,
      30,
      n => [u8.wrap(n); 1316],
      bytes => bytes[1315],
    )

    // This one uses every sequence number, and some of them twice.
    time_feed<u32>(
      "10 Gb/s for 90 minutes, as buffer numbers",
      mode,
      1_000_000,
      90 * 60,
      n => u32.wrap(n),
      n => u8.wrap(n),
    )

    time_feed<u32>(
      "The same with 16-bit sequence numbers",
      mode,
      1_000_000,
      90 * 60,
      n => u32.wrap(n),
      n => u8.wrap(n),
      :bits16,
    )
  }

  time_reroute<[u8; 1316]>("A reroute at 10 Gb/s, as bytes", n => [u8.wrap(n); 1316])
  time_reroute<u32>("A reroute at 10 Gb/s, as buffer numbers", n => u32.wrap(n))
  time_grid(700, least_delay: 650_109_927)
  time_chain(500_000)
}
