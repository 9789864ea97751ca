// What tells copies apart, besides their numbers: whose feed they carry, and by which path.

// The user's name for a feed, which every copy carries. Sequence numbers can't tell feeds apart,
// since two senders that start together number their packets alike.
pub type FeedId = distinct u32

// The two paths, by the names that broadcasters give them.
pub type Leg = red | blue

internal fn Leg.other(self) -> Leg {
  claim result != self

  if self is :red { :blue } else { :red }
}
