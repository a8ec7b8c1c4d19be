// A process's user ids.

pub data UserIds { real: u32, effective: u32, saved: u32 }

pub fn UserIds.has(self, id: u32) -> Bool { id == @real or id == @effective or id == @saved }

pub fn UserIds.is_within(self, other: UserIds) -> Bool {
  other.has(@real) and other.has(@effective) and other.has(@saved)
}

pub fn UserIds.text(self) -> Text { "{@real},{@effective},{@saved}" }
