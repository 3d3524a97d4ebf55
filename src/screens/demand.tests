import /src/amounts { Demand }
import /src/keyboard { Desk, clear, home, left, pasted, right }
import /src/month { Month, month_names }
import /src/samples { summer, two_countries }

test "pasted demand with an empty cell, or a space in a figure, is refused" {
  (cells, reason) = each(
    ("100\t\t300\t400", "no figure for May"),
    ("100\r\r300\r400", "no figure for May"),
    ("100\r\n\r\n300\r\n400\r\n", "no figure for May"),
    ("\t300", "no figure for April"),
    ("6 900\t7 400", "can't have a space"),
  )

  var desk = Desk(summer())
  desk.press("3\r{pasted(cells)}\r")
  expect desk.app.plan.value == summer() and desk.shows("Year's bill 645,370.00")
  expect desk.shows("Demand from April") and desk.shows(reason)
}

test "pasted demand goes into its own months, which the notice names" {
  var desk = Desk(summer())
  desk.press("3\r" + pasted("100\t0\t 300 \t400\t\t\n") + "\r")
  expect desk.app.plan.countries[0].regions[0].demand[3..8] == [100, 0, 300, 400, 9200]
  expect desk.shows("Year's bill 600,130.00") and desk.shows("Demand set for April to July.")

  desk.press("u\r5 200\r")
  expect desk.shows("Year's bill 624,932.25") and desk.shows("Demand set for April and May.")
  desk.press("\r5\r")
  expect desk.shows("Demand set for April. Nothing changed.")
  desk.press("\r5*\r")
  expect desk.shows("Demand set for April to December.")
}

test "the Tab key goes in at the cursor" {
  var desk = Desk(summer())
  desk.press("3\r6900\t8100{left.repeat(4)}7400\t\r")
  expect desk.app.plan.value == summer() and desk.shows("Demand set for April to June.")

  desk.press("\r300\t400{home}100\t200\t\r")
  expect desk.app.plan.countries[0].regions[0].demand[3..8] == [100, 200, 300, 400, 9200]
  expect desk.shows("Year's bill 600,420.00")
}

test "a line break leaves the cursor just after it" {
  (keys, months) = each(
    ("9600{home}" + pasted("6900\n7400\n") + "8100 ", "April to July"),
    ("8100{home}" + pasted("6900\n") + pasted("7400\n"), "April to June"),
    // Ctrl-J arrives as a line feed.
    ("8100{home}6900\n7400\n", "April to June"),
  )

  var desk = Desk(summer())
  desk.press("3\r{keys}\r")
  expect desk.app.plan.value == summer() and desk.shows("Year's bill 645,370.00")
  expect desk.shows("Demand set for {months}. Nothing changed.")
}

// The ways in which cells can reach the field. `cell` is the text of one, with # for its figure,
// and `last_cell` is the same at the end of a row or a column.
table Delivery   | is_pasted: Bool | cell: Str | last_cell: Str {
  spaces         | false           | "# "      | "#"
  // A terminal that doesn't mark its pastes sends a row as keys.
  tab_keys       | false           | "#\t"     | "#"
  ctrl_j         | false           | "#\n"     | "#"
  row            | true            | "#\t"     | "#\n"
  padded_row     | true            | " #  \t"  | " #  \t"
  column         | true            | "#\r"     | "#"
  unix_column    | true            | "#\n"     | "#\n"
  windows_column | true            | "#\r\n"   | "#\r\n"
}

// What the terminal sends for this text.
fn Delivery.keys(self, text: Str) -> Text {
  if @is_pasted { pasted(text) } else { text }
}

// A figure, or none for an empty cell.
type Cell = Demand?
type Cells = List<Cell> where it.size <= 14

fn filled_in(pattern: Str, cell: Cell) -> Text {
  pattern.replace("#", if cell is some(gb) { "{gb}" } else { "" })
}

fn Delivery.one_cell(self, cell: Cell) -> Text { @keys(filled_in(@cell, cell)) }

fn Delivery.all_cells(self, cells: [Cell]) -> Text {
  texts = List.filled_by(cells.size, at => {
    filled_in(if at + 1 < cells.size { @cell } else { @last_cell }, cells[at])
  })

  @keys(texts.join(""))
}

fn expect_own_months(cells: [Cell], start: Month, delivery: Delivery, is_one_by_one: Bool) {
  keys = if is_one_by_one {
    cells.map(cell => delivery.one_cell(cell)).join("")
  } else {
    delivery.all_cells(cells)
  }

  var desk = Desk(two_countries())
  desk.press("3{right.repeat(start)}\r{keys}\r")

  last = cells.find_last_where(cell => cell is not none) else -1
  gap = cells[..last + 1].find_where(cell => cell is none)
  if last < 0 or start + last >= 12 or gap is not none {
    expect desk.app.plan.value == two_countries() and desk.app.dialog is some(:form(_))
    if gap is some(at) and start + at < 12 {
      expect desk.shows("no figure for {month_names[start + at]}")
    }

    return
  }

  for month, gb in desk.app.plan.countries[0].regions[0].demand {
    expect gb == if cells.get(month - start) is some(some(own)) { own } else { 100 }
  }

  expect desk.app.notice.text.contains(month_names[start])
    and desk.app.notice.text.contains(month_names[start + last])
}

test "each figure goes into the month of its own cell, or nothing is entered" (
  cells: Cells,
  start: Month,
  delivery: Delivery,
  is_one_by_one: Bool,
) {
  expect_own_months(cells, start, delivery, is_one_by_one)
}

test "an empty cell is noticed wherever it is, however the cells arrive" {
  cells: List<Cell> =
    List.filled_by(3, at => if each(true, false) { Demand.of(at + 1) } else { none })
  expect_own_months(cells, each(0, 10), each(Delivery.all), each(false, true))
}

// `place` picks which of the cells so far this one goes before, if any.
type Insertion { gb: Demand, place: u8 }
type Insertions = List<Insertion> where 1 <= it.size <= 12

test "cells that are entered in any order go into their own months" (
  insertions: Insertions,
  delivery: Delivery,
) {
  var desk = Desk(two_countries()), cells = List<Demand>(), cursor = 0
  desk.press("3\r")
  for insertion in insertions {
    place = insertion.place % (cells.size + 1)

    // Only the arrows move the cursor from where the last cell left it.
    for gb in cells[min(place, cursor)..max(place, cursor)] {
      width = filled_in(delivery.cell, gb).replace("\r\n", "\n").size
      desk.press((if place < cursor { left } else { right }).repeat(width))
    }

    desk.press(delivery.one_cell(insertion.gb))
    cells.insert(place, insertion.gb)
    cursor = place + 1
  }

  desk.press("\r")
  cells.grow_to(12, 100)
  expect desk.app.plan.countries[0].regions[0].demand[..] == cells[..]
}

table Symbol | text: Str {
  one        | "1"
  two        | "2"
  star       | "*"
  space      | " "
  tab        | "\t"
  line_break | "\n"
}

type Symbols = List<Symbol> where it.size <= 3

type Edit = insert(Delivery, Symbols) | left | right | home | backspace
type Edits = List<Edit> where it.size <= 20

fn symbols_text(symbols: [Symbol]) -> Text { symbols.map(symbol => symbol.text).join("") }

test "whatever is typed or pasted goes in at the cursor, and leaves the cursor after it" (
  edits: Edits,
) {
  var edited = Desk(two_countries()), before: List<Symbol> = [:one], after: List<Symbol> = [:two]
  edited.press("3\r12{left}")
  for change in edits {
    match change {
      :insert(delivery, symbols) => {
        edited.press(delivery.keys(symbols_text(symbols)))
        before.extend(symbols)
      }
      :left => {
        edited.press(left)
        if before.pop() is some(symbol) { after.insert(0, symbol) }
      }
      :right => {
        edited.press(right)
        if not after.is_empty() { before.push(after.remove(0)) }
      }
      :home => {
        edited.press(home)
        (before, after) = ([], before + after)
      }
      :backspace => {
        edited.press("\x7f")
        _ = before.pop()
      }
    }
  }

  // A 9 marks the cursor. The same text is then pasted all at once into another field.
  edited.press("9")
  var direct = Desk(two_countries())
  direct.press("3\r" + pasted("{symbols_text(before)}9{symbols_text(after)}"))
  direct.press(left.repeat(after.size))
  expect edited.screen == direct.screen

  edited.press("\r")
  direct.press("\r")
  expect edited.app.plan == direct.app.plan and edited.app.notice == direct.app.notice
}

test "two rows aren't read as one" {
  var desk = Desk(two_countries())
  desk.press("3\r" + pasted(each("1\t2\n3\t4\n", "1\t\n3\t4\n", "1\t2\n\t4\n")) + "\r")
  expect desk.app.plan.value == two_countries() and desk.app.notice.is_problem
}

test "each key that starts a line is shown as a line break, which Ctrl-_ takes back" {
  // Ctrl-J, Shift-Enter and Alt-Enter.
  key = each("\n", "\x1b[13;2u", "\x1b[13;3u")
  var desk = Desk(two_countries())
  desk.press("3\r12{left}{key}")
  expect desk.shows("GB 1↵2")
  desk.press("\x1f")
  expect desk.shows("GB 12")
}

test "the keys that search a history don't keep what's typed from the field" {
  var desk = Desk(two_countries())
  desk.press("3\r1" + each("\x12", "\x13") + "2\r")
  expect desk.shows("Jan 12 Feb 100")
}

test "a refused column is shown as a row, which Ctrl-U empties" {
  var desk = Desk(two_countries())
  desk.press("3\r" + pasted("1\r\r3\r") + "\r")
  expect desk.shows("GB 1↵↵3↵")
  desk.press("{clear}7\r")
  expect desk.shows("Jan 7 Feb 100")
}

test "Ctrl-W deletes a whole pasted column" {
  var desk = Desk(two_countries())
  desk.press("3\r" + pasted("1\r2\r3") + "\x177\r")
  expect desk.shows("Jan 7 Feb 100 Mar 100")
}
