// A process's user ids.

// To Linux, the next number means "unset" or "leave unchanged", and no process can have it.
pub const max_user_id = 4_294_967_294

pub type UserId = u32 where it <= max_user_id
pub data UserIds { real: UserId, effective: UserId, saved: UserId }

pub fn UserIds.has(self, id: u32) -> Bool { id == @real or id == @effective or id == @saved }

pub fn UserIds.is_within(self, other: UserIds) -> Bool {
  other.has(@real) and other.has(@effective) and other.has(@saved)
}

pub fn UserIds.text(self) -> Text { "{@real},{@effective},{@saved}" }
