// How far the analysis goes, and how much it reports.

// The most redirects that are followed from one address.
pub type Depth = Int where it >= 1

// A chain of this many redirects or more is needlessly long.
pub type Long = Int where it >= 2

// The most families that a finding lists, and so the most shortcuts for one rule. A rule that leads
// to thousands of exceptions has a family for each.
pub type FamilyCount = Int where it >= 1

pub data Limits { depth: Depth, long: Long, families: FamilyCount }
