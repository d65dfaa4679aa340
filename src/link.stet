// The simulated link, as both ends see it. Times are microseconds on a simulated clock, which
// starts at 0 for each download.

// How long one block occupies the link. The receiver says this in its request.
pub type Airtime = Int where 32 <= it <= 1_000_000

// Packets are sent in rounds, and a report has one bit of a u64 for each packet of a round.
pub const max_round_size = 64
