// How the user wants prices to be repaired.
pub data Policy { excuses_conflicts: Bool = false, ends_in_99: Bool = false }
