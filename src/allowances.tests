pub fn are_forgotten(kept: Allowances) -> Bool {
  kept.speakers.is_empty() and kept.tables.is_empty()
}
