// The benchmark's loads, cut down to a few seconds.
import ../bench/loads

fn main() {
  loads.time_feed<u32>("10 Gb/s for 10 seconds", 1_000_000, 10, n => u32.wrap(n), n => u8.wrap(n))
  loads.time_grid(300, least_delay: 282_952_362)
  loads.time_chain(200_000)
}
