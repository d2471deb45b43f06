// The space of one project or department. Other modules can't write its fields.
must not panic

import server/store

pub const max_bytes = 1 << 60

pub type ByteCount = Int where 0 <= it <= max_bytes

pub type Quota {
  pub readonly limit: ByteCount,
  pub readonly stored: ByteCount = 0,    // for parts that have arrived, and for objects
  pub readonly reserved: ByteCount = 0,  // for parts that are announced and haven't arrived
}
  claim @stored + @reserved <= @limit

pub Quota is store.Row

pub Quota is Shown {
  fn text(self) -> Text { "limit={@limit} stored={@stored} reserved={@reserved}" }
}

pub fn Quota.new(limit: ByteCount) -> Quota { Quota { limit } }

pub fn Quota.charged(self) -> Int { @stored + @reserved }
pub fn Quota.room(self) -> Int { @limit - @charged() }

// Returns none if more than the new limit is in use.
pub fn Quota.with_limit(self, limit: ByteCount) -> Quota? {
  if @charged() <= limit { Quota { ..self, limit } } else { none }
}

pub fn Quota.reserve(edit self, size: ByteCount) {
  proved require size <= @room()

  @reserved += size
}

pub fn Quota.store(edit self, size: ByteCount) {
  require size <= @reserved

  @reserved -= size
  @stored += size
}

pub fn Quota.release(edit self, stored: ByteCount, reserved: ByteCount) {
  require stored <= @stored and reserved <= @reserved

  @stored -= stored
  @reserved -= reserved
}

pub type Level = project | department

// Returns the limit that keeps a part of this size out, if any. If both do, it's the one with less
// room, since freeing enough of the project's space for that one is enough for both.
pub fn refusing_level(project: Quota, department: Quota, size: ByteCount) -> Level? {
  spec fits_project = project.stored + project.reserved + size <= project.limit
  spec fits_department = department.stored + department.reserved + size <= department.limit

  claim (result is none) == (fits_project and fits_department)
  claim if result is some(:project) { not fits_project }
  claim if result is some(:department) { not fits_department }

  if size <= min(project.room(), department.room()) { return none }
  if project.room() <= department.room() { :project } else { :department }
}
