// How the user wants prices to be repaired.
pub data Policy { excuses_conflicts: Bool = false }
