// How many more lines each speaker may say, and each table may hear. A whole table's allowance is
// about 14 KB, so even a slow reader soon gets through it to their prompt.
import rate_limit { Bucket, BucketLimit }
import shared_state { Table, Visitor }

const speaker_limit = BucketLimit { n: 1, per: 2s, burst: 10 }
const table_limit = BucketLimit { n: 1, per: 400ms, burst: 50 }  // since new names cost nothing

// A speaker or a table that isn't listed has its full allowance.
pub type Allowances {
  speakers: Table<Text, Bucket> = Table(),
  tables: Table<Int, Bucket> = Table(),
}

pub fn Allowances.new() -> Allowances { Allowances {} }

pub fn Allowances.visit(edit self, edit visitor: Visitor) {
  @speakers.visit(edit visitor)
  @tables.visit(edit visitor)
}

// Uses one line of the speaker's and one of the table's. Returns false if either has none.
pub fn Allowances.use_line(edit self, name: Str, id: Int, now: MonotonicTime) -> Bool {
  claim result or identical(self, old self)

  var own = @speakers.get(name) else Bucket.full(speaker_limit, now)
  var joint = @tables.get(id) else Bucket.full(table_limit, now)
  if own.try_take(speaker_limit, now) is not :allowed { return false }
  if joint.try_take(table_limit, now) is not :allowed { return false }
  @speakers.put(name, own)
  @tables.put(id, joint)
  true
}

pub fn Allowances.forget_speaker(edit self, name: Str) { @speakers.remove(name) }

pub fn Allowances.forget_table(edit self, id: Int) { @tables.remove(id) }
