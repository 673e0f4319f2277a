// The ways that a command can fail, apart from a failing disk. Each holds the message for the user.
pub type Problem =
  | unanswerable(Text)  // No ordering of the query's sources works.
  | invalid(Text)       // Something that the user gave is wrong.
  | damaged(Text)       // A file of the store isn't as it was written.
  | stopped(Text)       // A run's next call would take the bill above its limit.
