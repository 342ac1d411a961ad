// A buddy allocator whose blocks may split unevenly, by a table that its user supplies.

pub module

import ./ladder as ladders

pub type Ladder = ladders.Ladder
pub type LadderError = ladders.LadderError
pub type Split = ladders.Split
