// The practice exercise that's built into the program. Its company and its people are fictional.

pub const story: Str = embed "../exercise/story.txt"
pub const hierarchy: Str = embed "../exercise/hierarchy.txt"
pub const roster: Str = embed "../exercise/roster.csv"
