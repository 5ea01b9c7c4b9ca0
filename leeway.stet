// How far a line may move, in whole minutes.

pub const max_leeway = 1440

// How many minutes earlier, and how many later, a line may run.
pub data Leeway { earlier: Int, later: Int }
  where 0 <= earlier <= max_leeway and 0 <= later <= max_leeway
