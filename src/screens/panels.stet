// The lower panel of List, Regions and Deals, which scrolls when its rows don't fit.
import extra/term_ui as ui
import extra/tui { Run, Style }
import /src/app { App }
import /src/month { Month, short_name }
import ./widgets { months_style, plain }

// One row of the screen, whose cells share its width equally.
pub type Row = List<Run>

// What a panel is about: the selected row, and its country if it has one. The country is needed
// because rows in different countries may go by the same name.
pub data Subject { country: Text = "", row: Text }

const more_hint = ": there's more (Tab, then ↑↓)"

// `name` differs from screen to screen, so that each starts with the focus on its table. The panel
// goes back to its top whenever `subject` changes. `rows_for` lays it out in a number of columns.
pub fn lower_panel(
  name: Str,
  title: Str,
  subject: Subject,
  most_rows: Size,
  rows_for: fn(Size) -> List<Row>,
) {
  ui.with_size(height: :fit, (width, height) => {
    // `has_changed` compares one text. No name holds a line break, so no two subjects give the
    // same.
    if ui.has_changed(name, "{subject.country}\n{subject.row}") { ui.scroll_to(name, 0) }

    // The border takes a cell on each side, and a scrollbar one more column.
    whole = rows_for(max(width - 2, 1))
    if whole.size <= min(most_rows, height - 2) {
      return ui.panel(title, () => for row in whole { draw(row) })
    }

    rows = rows_for(max(width - 3, 1))
    title_room = max(width - 4 - tui.display_width(more_hint), 1)
    ui.panel(tui.truncate(title, title_room) + more_hint, () => {
      ui.scroll_list(
        name,
        rows.size,
        height: :fixed(min(rows.size, most_rows)),
        at => draw(rows[at]),
      )
    })
  })
}

fn draw(row: Row) {
  ui.row(() => for cell in row { ui.label(cell.text, style: cell.style, width: :fill) })
}

// A paragraph, in as many rows as it needs.
pub fn wrapped(take text: Text, columns: Size, style: Style = plain) -> List<Row> {
  var rows = tui.wrap([Run { text, style }], columns)
  for edit row in rows { tui.trim_row_end(edit row) }
  rows
}

// A figure for each month, in rows that have room for them.
pub fn month_figures(app: App, columns: Size, figure: fn(Month) -> Int) -> List<Row> {
  cells = List.filled_by(12, month => Run {
    text: "{short_name(month)} {figure(month).with_commas()}",
    style: months_style(app, month, month),
  })

  widest = cells.map(cell => cell.text.size).max() else panic("a year has months")

  // Figures of a million or more are easier to read in fewer columns.
  most = if widest < 13 { 6 } else { 3 }
  per_row = [6, 3, 2].first_where(count => count <= most and count * widest <= columns) else 1
  cells.chunks(per_row).map(row => copy row)
}
