// Types into the built program, PROGRAM, on a terminal of its own. It follows README.md's example,
// and then works on three plans for the whole world.
import exec
import io
import net
import settings
import tasks
import extra/tui

const example: [u8] = embed "../examples/summer.json"

// Plays the program's output on `screen`, which is a terminal emulator, until that shows `text`.
fn wait_for(terminal: net.Conn, edit screen: tui.Pane, text: Str) {
  while not screen.frame(0).text().contains(text) {
    output = tasks.limit_waits(30s, () => terminal.next()) catch _ { none }
    _ = screen.push(output else panic("it didn't show {text}, but {screen.frame(0).text()}"))
  }
}

// Opens a plan, types each step's keys and waits for its text, and quits. Returns the saved file.
fn work_on(plan: [u8], steps: [(Str, Str)]) -> Text {
  io.save("plan.json", plan)
  program = settings.program("PROGRAM") else panic("PROGRAM isn't set")
  options = exec.Start {
    input: :terminal,
    output: :terminal,
    rows: 24,
    columns: 80,
    input_permit: exec.any_input(),
  }

  :started(child) = exec.start("{program} plan.json", options) else panic("it didn't start")
  terminal = Exec.stream(child, :input) else panic("it has no terminal")
  var screen = tui.Pane.new(80, 24, 0)
  for (keys, text) in steps {
    terminal.add(keys.bytes)
    wait_for(terminal, edit screen, text)
  }

  terminal.add("q".bytes)

  // Read to the end, since it can't end while the terminal's buffer is full.
  while tasks.limit_waits(30s, () => terminal.next()) is not none {}
  if not exec.wait_for_end(child) is :exited(0) { panic("it didn't end cleanly") }
  io.read_text("plan.json")
}

// Copies of a piece of JSON, in which each # is replaced by the copy's number.
fn numbered(count: Size, template: Str) -> Text {
  List.filled_by(count, at => template.replace("#", "{at}")).join(",")
}

// A country that has 50 regions at the largest demand. Its networks are N0, N1 and so on, in these
// deals, and each covers every region.
fn country(name: Str, deals: [Size]) -> Text {
  all_year = `[{"from_month":1,"networks":[` + numbered(deals.size, `"N#"`) + "]}]"
  region =
    `{"name":"R#","demand_gb":[` + numbered(12, "1000000000") + `],"coverage":` + all_year + "}"
  networks = List.filled_by(deals.size, id => "\{\"name\":\"N{id}\",\"deal\":\"D{deals[id]}\"}")
  `{"name":"`
    + name
    + `","networks":[`
    + networks.join(",")
    + `],"lists":`
    + all_year
    + `,"regions":[`
    + numbered(50, region)
    + "]}"
}

// 250 countries, whose networks take the deals in turn. A dear deal's price is 2, and the others'
// is 1. The first deal is dear.
fn world(networks: Size, deal_count: Size, dear_every: Size) -> Text {
  deals = List.filled_by(deal_count, at => {
    "\{\"name\":\"D{at}\",\"price\":{if at % dear_every == 0 { 2 } else { 1 }}}"
  })

  countries = List.filled_by(250, at => {
    country("C{at}", List.filled_by(networks, id => (at * networks + id) % deal_count))
  })

  `{"closed_months":0,"deals":[` + deals.join(",") + `],"countries":[` + countries.join(",") + "]}"
}

fn main() {
  summer = work_on(example, [
    ("", "Year's bill 645,370.00"),
    ("2b\r", "October is best, and saves 32,770.00."),
    ("\x1b[A\r", "Promises met 2/2"),
    ("\x1b[D-", "Aurora FR is planned to pass Brio Mobile in September."),
    ("n3\r\x1b[200~100\t\t300\x1b[201~\r", "There's no figure for September."),
    ("\x15100\t200\r", "Demand set for August and September."),
    ("u", "Undone."),
    ("\r7300\x1b[H9200\t\r", "Demand set for August and September. Nothing changed."),
  ])
  if not summer.contains(`"bill": "614310.00"`) { panic("the example's new bill wasn't saved") }

  large = work_on(world(8, 8, dear_every: 8), [
    ("", "Year's bill 300,000,000,000,000.00"),
    ("2b\r", "January is best, and saves 600,000,000,000.00."),
    ("\r4", "149,400,000,000,000"),
    ("\t\x1b[F", "C249 600,000,000,000 GB"),
    ("3\r0*\r", "Year's bill -12,000,000,000.00."),
    ("5", "C1: N1 over N0, January to December"),
  ])
  if not large.contains(`"bill": "299388000000000.00"`) { panic("the world's bill wasn't saved") }

  // The dear deal leads in C0, C80, C160 and C240.
  searched = work_on(world(5, 400, dear_every: 400), [
    ("", "Year's bill 152,400,000,000,000.00"),
    ("5\x1b[B", "C80: N1 over N0, January to December"),
    ("\r", "Year's bill 151,800,000,000,000.00"),
    ("4e\t\t\t2400000000000\rs", "C80: N0 over N1, January to December"),
    ("\r", "D0's promise is met."),
  ])
  if not searched.contains(`"bill": "152400000000000.00"`) { panic("the rescue wasn't saved") }

  // Every fifth deal is dear, so each country has a row.
  taken = work_on(world(5, 400, dear_every: 5), [
    ("", "Year's bill 300,000,000,000,000.00"),
    ("5t", "Took 250 suggestions. Year's bill -150,000,000,000,000.00."),
    ("u", "Undone. Year's bill +150,000,000,000,000.00."),
    ("t", "No safe spell helps"),
  ])
  if not taken.contains(`"bill": "150000000000000.00"`) { panic("the savings weren't saved") }
}
