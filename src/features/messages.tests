// What the bottom line says, where more than one test looks for it.

pub const key_hints = "←→ fold  z zoom  u unzoom  i invert  p hot path  / search  ? help  q quit"

pub const own_code = "Hot path: this function's own code is its largest cost."
pub const spreads_out = "Hot path: the time spreads out here. To go on, pick a call and press P."
pub const branched_off = "Hot path: much of the time has branched off above. P goes on from here."
pub const adds_up = "Hot path: this function's own time adds up over its recursion."
pub const all_alike = "Hot path: from here, all of these samples have the same callers."
pub const nearly_alike = "Hot path: from here, nearly all of these samples have the same callers."

pub const merged_away = "That function is merged into a recursion. Press r to go back."
pub const not_while_merged = "No match while merged. Press r."
pub const only_small = "Only small rows match. Press t."
pub const all_small = "Every row is under 1%."
