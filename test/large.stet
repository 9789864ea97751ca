// The benchmark's loads, cut down to a few seconds.
import ../bench/loads

fn main() {
  for mode in loads.Mode.all {
    loads.time_feed<u32>("10 Gb/s", mode, 1_000_000, 10, n => u32.wrap(n), n => u8.wrap(n))
    loads.time_feed<u32>("16 bits", mode, 1_000_000, 10, n => u32.wrap(n), n => u8.wrap(n), :bits16)
  }

  loads.time_reroute<u32>("A reroute at 10 Gb/s", n => u32.wrap(n))
  loads.time_grid(300, least_delay: 282_952_362)
  loads.time_chain(200_000)
}
