// What the pages have in common.
import unicode
import extra/term_ui as ui
import extra/tui { Run, Style }

pub const plain = Style {}
pub const muted = Style { dim: true }
pub const accent = Style { color: :cyan, bold: true }
pub const good = Style { color: :green }
pub const tight = Style { color: :yellow }
pub const bad = Style { color: :red }

pub fn cell(text: Str, style: Style = plain) -> Run { Run { text, style } }

pub fn number_column(title: Str, width: Size) -> ui.TableColumn {
  ui.TableColumn { title, width: :fixed(width), align: :right }
}

// In a narrower table, names get so few columns that wrapping one could fill the screen.
const min_wrapping_width = 70

// Draws a table that has a cell for each column in each row, and returns the selected row. A cell
// may have several lines. Words wrap, but a number doesn't, since half of one looks like another.
pub fn cell_table(name: Str, columns: [ui.TableColumn], rows: [List<Run>], selected: Size) -> Size {
  fitted = List.filled_by(columns.size, at => fitted_to_numbers(columns[at], rows, at))
  var chosen = selected
  ui.with_size((width, _) => {
    chosen = ui.table_list(name, fitted, rows.size, selected, (row, column) => {
      align = columns[column].align
      draw_cell(rows[row][column], align, wraps: align is :left and width >= min_wrapping_width)
    })
  })

  chosen
}

// Widens a column of numbers for one that's longer than usual, such as an attic's -12.3 °C.
fn fitted_to_numbers(take column: ui.TableColumn, rows: [List<Run>], at: Size) -> ui.TableColumn {
  if column.align is :right and column.width is :fixed(usual) {
    widest = rows.map(row => unicode.display_width(row[at].text)).max() else 0
    column.width = :fixed(max(usual, widest))
  }

  column
}

fn draw_cell(run: Run, align: ui.Align, wraps: Bool) {
  ui.column(() => {
    for line in run.text.split('\n') { ui.styled_text([cell(line, run.style)], wraps, align) }
  })
}

pub fn is_delete_pressed() -> Bool {
  ui.is_pressed(:char('d'), help: "delete") or ui.is_pressed(:delete)
}
