// Times the merger on whole matches, and the planner on very large networks.
import ./loads { time_chain, time_feed, time_grid }

fn main() {
  time_feed<[u8; 1316]>(
    "100 Mb/s for 90 minutes, as bytes",
    10_000,
    90 * 60,
    n => [u8.wrap(n); 1316],
    bytes => bytes[1315],
  )
  time_feed<[u8; 1316]>(
    "10 Gb/s for 30 seconds, as bytes",
    1_000_000,
    30,
    n => [u8.wrap(n); 1316],
    bytes => bytes[1315],
  )

  // This one uses every sequence number, and some of them twice.
  time_feed<u32>(
    "10 Gb/s for 90 minutes, as buffer numbers",
    1_000_000,
    90 * 60,
    n => u32.wrap(n),
    n => u8.wrap(n),
  )
  time_grid(700, least_delay: 650_109_927)
  time_chain(500_000)
}
