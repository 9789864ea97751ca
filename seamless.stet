// Rebuilds one steady feed from copies sent over two routes that share as little as possible.

pub module

import ./src/feed
import ./src/follower
import ./src/merger
import ./src/meter
import ./src/network
import ./src/plan
import ./src/protection
import ./src/review
import ./src/schedule
import ./src/sender
import ./src/simulation
import ./src/slew

// Time and pace.
pub const microsecond = schedule.microsecond
pub const millisecond = schedule.millisecond
pub const second = schedule.second
pub type Nanos = schedule.Nanos
pub type Rate = schedule.Rate
pub type InvalidRate = schedule.InvalidRate
pub type Schedule = schedule.Schedule
pub type SequenceWidth = schedule.SequenceWidth

// Routes.
pub type Network = network.Network
pub type Node = network.Node
pub type Link = network.Link
pub type LinkId = network.LinkId
pub type Route = network.Route
pub type Plan = plan.Plan
pub type PlanError = plan.PlanError

// Sending.
pub type FeedId = feed.FeedId
pub type Sender = sender.Sender
pub type Simulation<Payload: Owned> = simulation.Simulation<Payload>
pub type Delivery<Payload: Owned> = simulation.Delivery<Payload>
pub type Fault = simulation.Fault
pub type Effect = simulation.Effect

// Measuring.
pub type Meter = meter.Meter
pub type MeterError = meter.MeterError

// Merging.
pub type Merger<Payload: Owned> = merger.Merger<Payload>
pub type Event<Payload: Owned> = merger.Event<Payload>
pub type Timing = schedule.Timing
pub type Verdict = merger.Verdict
pub type HoldTooLong = merger.HoldTooLong

// Following.
pub type Following = follower.Following
pub type Slew = slew.Slew
pub type Finding = review.Finding
pub type HoldOverLimit = merger.HoldOverLimit
pub type SettingsOverLimit = merger.SettingsOverLimit

// Protection.
pub type Leg = feed.Leg
pub type Protection = protection.Protection
pub type Tolerance = protection.Tolerance
pub type Health = protection.Health
pub type Counts = merger.Counts
