// Numbers and paces a feed's packets, and sends each along both paths.
import ./feed { FeedId, Leg }
import ./schedule { Schedule }

pub type Sender { feed: FeedId, schedule: Schedule, pub readonly sent: Int = 0 }

pub fn Sender.new(feed: FeedId, schedule: Schedule) -> Sender { Sender { feed, schedule } }

// When the next packet should be sent.
pub fn Sender.next_send(self) -> Int { Int(@schedule.time_of(@sent)) }

// Calls `transmit` for each path, with the feed's id and the next sequence number. It isn't allowed
// to fail, since trouble on one path mustn't keep the packet off the other.
pub fn Sender.send(edit self, transmit: fn(Leg, FeedId, u32)) {
  sequence = @schedule.sequence_of(@sent)
  @sent += 1
  transmit(:red, @feed, sequence)
  transmit(:blue, @feed, sequence)
}
