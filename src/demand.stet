// What's typed or pasted in the demand field, and how it's read as a figure for each month.
import extra/tui { Editor }
import ./amounts { AmountError, Demand, parse_demand }
import ./month { Month, month_names }
import ./plan { Refusal }

// This keeps its own editor, since `ui.text_input` moves the cursor to the end whenever anything
// else changes its text.
pub type DemandDraft { pub editor: Editor }

// Stands for a line break in the editor, which shows a pasted column as a row.
const line_break = "↵"

const space_or_break = ascii_set(" \n")

// A month that was left without a figure, though a later one has one.
pub data EmptyCell { month: Month }

pub fn EmptyCell.message(self) -> Text {
  "There's no figure for {month_names[@month]}. For no demand, enter 0."
}

pub fn DemandDraft.new() -> DemandDraft { DemandDraft { editor: Editor([]) } }

// Puts text in at the cursor, and returns whether the editor took it.
pub fn DemandDraft.insert(edit self, text: Str) -> Bool {
  shown = text.replace("\r\n", "\n").replace("\r", "\n").replace("\n", line_break)
  @editor.handle_event(:paste(shown))
}

// Reads one figure for each month from `start`. A * after the last one repeats it until December.
// No cell is skipped, since the figures after it would land in the wrong months.
pub fn DemandDraft.parse(self, start: Month) -> List<Demand> {
  text = @editor.text().replace(line_break, "\n")
  filled = text.trim_end().trim_suffix("*").trim_end()
  if filled.is_empty() { fail AmountError.demand }
  cells = if text.has('\t') { filled.split('\t').list() } else { filled.split_in(space_or_break) }

  var figures = List<Demand>()
  for at, cell in cells {
    month = Month.of(start + at) else fail Refusal.past_december
    figure = cell.trim_chars(" ")
    if figure.is_empty() { fail EmptyCell { month } }
    if figure.find_in(space_or_break) is not none { fail AmountError.split_demand }
    figures.push(parse_demand(figure))
  }

  if text.trim_end().ends_with("*") { figures.grow_to(12 - start, figures[figures.size - 1]) }
  figures
}

// Names the months, so that the manager can see if `5 200` was read as two.
pub fn describe_months_set(start: Month, count: Size) -> Text {
  if count == 1 { return "Demand set for {month_names[start]}" }
  link = if count == 2 { "and" } else { "to" }
  "Demand set for {month_names[start]} {link} {month_names[start + count - 1]}"
}
