// What a terminal sends for the keys that aren't a printed character.
pub const escape = "\x1b"
pub const enter = "\r"
pub const tab = "\t"
pub const backspace = "\x7f"
pub const delete = "\x1b[3~"
pub const up = "\x1b[A"
pub const down = "\x1b[B"
pub const right = "\x1b[C"
pub const left = "\x1b[D"
pub const home = "\x1b[H"
pub const end = "\x1b[F"
pub const page_down = "\x1b[6~"

pub const ctrl_c = "\x03"
pub const ctrl_h = "\x08"
pub const ctrl_j = "\n"
pub const ctrl_right = "\x1b[1;5C"
pub const ctrl_left = "\x1b[1;5D"
pub const ctrl_home = "\x1b[1;5H"
pub const ctrl_end = "\x1b[1;5F"

pub const alt_right = "\x1b[1;3C"
pub const alt_left = "\x1b[1;3D"

// Alt can be sent with any key, as an Esc that arrives together with it.
pub fn alt(key: Str) -> Text { escape + key }

pub fn paste(text: Str) -> Text { "\x1b[200~{text}\x1b[201~" }
