// A process's user ids.

pub data UserIds { real: u32, effective: u32, saved: u32 }

pub fn UserIds.text(self) -> Text { "{@real},{@effective},{@saved}" }
