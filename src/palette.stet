// The picture's colors.

pub const paper = "#fffdf8"
pub const ink = "#33302b"
pub const faint_ink = "#6b655b"

// With more boxes than these, the colors repeat and the boxes get letters.
pub const specimen_colors: List<Text> = [
  "#b8431a", "#17679e", "#23784d", "#8a469c", "#8a6a00", "#b02e66",
]
