// There's no green, since nothing on the screen should look like an all-clear.
import extra/tui { Color, Style }
import ./casebook { Casebook }
import ./draft { Source }

pub const muted = Style { dim: true }
pub const strong = Style { bold: true }
pub const alarm = Style { color: :red, bold: true }

const source_colors: [Color; 4] = [:cyan, :magenta, :yellow, :numbered(12)]

pub fn for_source(source: Source) -> Style {
  Style { color: source_colors[(source - 'A') % source_colors.size] }
}

pub fn for_count(book: Casebook, count: Size) -> Style {
  if book.is_too_small(count) { alarm } else { strong }
}
