// The styles and small drawing tools that the screens share.
import extra/tui { Frame, Run, Style }

// Every screen is laid out for a page of this size.
pub const page_columns = 80
pub const page_rows = 24

pub const plain = Style {}
pub const bold = Style { bold: true }
pub const faint = Style { dim: true }

pub fn run(text: Str, style: Style = plain) -> Run { Run { text, style } }

// Lists the keys that work on this screen, each with what it does, in the last row.
pub fn put_keys(edit page: Frame, keys: [(Str, Str)]) {
  runs = keys.flat_map(((key, action)) => [run(key, bold), run(" {action}  ", faint)])
  page.put_row(1, page_rows - 1, runs)
}
