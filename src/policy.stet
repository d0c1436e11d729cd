// How the user wants prices to be repaired.
pub data Policy { excuses_conflicts: Bool = false, ends_in_99: Bool = false }

// A conflict withholds the repairs, unless it's excused.
pub fn Policy.allows_repairs(self, has_conflicts: Bool) -> Bool {
  @excuses_conflicts or not has_conflicts
}
