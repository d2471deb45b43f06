// The space of one project or department. Other modules can't write its fields.
must not panic

import server/store

pub const max_bytes = 1 << 60

pub type ByteCount = Int where 0 <= it <= max_bytes

pub type Quota {
  pub readonly limit: ByteCount,
  pub readonly stored: ByteCount = 0,    // for parts that have arrived, and for objects
  pub readonly reserved: ByteCount = 0,  // for parts that are announced and haven't arrived
}
  claim @stored + @reserved <= @limit

pub Quota is store.Row

pub Quota is Shown {
  fn text(self) -> Text { "limit={@limit} stored={@stored} reserved={@reserved}" }
}

pub fn Quota.new(limit: ByteCount) -> Quota { Quota { limit } }

pub fn Quota.charged(self) -> Int { @stored + @reserved }

// Returns none if more than the new limit is in use.
pub fn Quota.with_limit(self, limit: ByteCount) -> Quota? {
  if @charged() <= limit { Quota { ..self, limit } } else { none }
}
