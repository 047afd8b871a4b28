// What the pages have in common.
import extra/term_ui as ui
import extra/tui { Run, Style }

pub const plain = Style {}
pub const muted = Style { dim: true }
pub const accent = Style { color: :cyan, bold: true }
pub const good = Style { color: :green }
pub const tight = Style { color: :yellow }
pub const bad = Style { color: :red }

pub fn cell(text: Str, style: Style = plain) -> Run { Run { text, style } }

pub fn number_column(title: Str, width: Size) -> ui.TableColumn {
  ui.TableColumn { title, width: :fixed(width), align: :right }
}

// Draws a table that has a cell for each column in each row, and returns the selected row. A cell
// may have several lines.
pub fn cell_table(name: Str, columns: [ui.TableColumn], rows: [List<Run>], selected: Size) -> Size {
  ui.table_list(name, columns, rows.size, selected, (row, column) => {
    run = rows[row][column]
    ui.column(() => {
      for line in run.text.split('\n') {
        ui.label(line, style: run.style, align: columns[column].align)
      }
    })
  })
}

pub fn is_delete_pressed() -> Bool {
  ui.is_pressed(:char('d'), help: "delete") or ui.is_pressed(:delete)
}
