// These tests run the real main on a simulated machine, where waiting takes no time.
import extra/tui
import server/scenarios {
  HostProcess, becomes_true, read_file, remove_file, run_command, set_disk_fault, start_command,
  wait, write_file,
}
import sim
import ./samples { summer, two_countries }

fn with_machine(scene: fn()) { scenarios.run(main, autostart: false, scene) }

fn shows(process: HostProcess, text: Str) -> Bool {
  becomes_true(1s, () => {
    var pane = tui.Pane.new(80, 24, 0)
    _ = pane.push(process.terminal_output().bytes)
    pane.frame(0).text().contains(text)
  })
}

fn open_plan() -> HostProcess {
  process = start_command("plan.json", has_terminal: true)
  expect shows(process, "Year's bill")
  process
}

fn saved_countries() -> List<Text> {
  contents = read_file("plan.json") else return []
  plan = saved.decode(contents) catch e { panic("{e.reason}") }
  plan.countries.map(country => country.name.text)
}

test "a change is saved without being asked, and is there the next time" with scenarios {
  with_machine(() => {
    first = open_plan()
    first.type_text("aFrance\r")
    expect becomes_true(1s, () => saved_countries() == ["France"])
    first.signal(:kill)

    second = open_plan()
    expect shows(second, "France")
    second.type_text("aSpain\rq")
    expect second.wait_for_exit(1s) == 0 and saved_countries() == ["France", "Spain"]
  })
}

test "Ctrl-C isn't a success, but it saves" with scenarios {
  with_machine(() => {
    process = open_plan()
    process.type_text("aFrance\r\x03")
    expect process.wait_for_exit(1s) == 130 and saved_countries() == ["France"]
  })
}

test "a signal saves a change that's still waiting" with scenarios {
  with_machine(() => {
    process = open_plan()
    process.type_text("aFrance\r")
    wait(10ms)
    process.signal(each(:term, :hup))
    expect process.wait_for_exit(10s) is not none and saved_countries() == ["France"]
  })
}

test "looking at a plan doesn't write it" with scenarios {
  with_machine(() => {
    process = open_plan()
    process.type_text("q")
    expect process.wait_for_exit(1s) == 0 and read_file("plan.json") is none
  })
}

test "two managers at once don't overwrite each other" with scenarios {
  with_machine(() => {
    first = open_plan()
    second = open_plan()
    first.type_text("aFrance\rqy")
    second.type_text("aSpain\rqy")
    codes = (first.wait_for_exit(5s), second.wait_for_exit(5s))
    (loser, unsaved) = if codes.0 == 0 { (second, "Spain") } else { (first, "France") }
    expect (codes, saved_countries()) == ((0, 1), ["France"])
      or (codes, saved_countries()) == ((1, 0), ["Spain"])
    expect loser.terminal_output().contains(`"name": "` + unsaved)
  })
}

fn open_example() -> HostProcess {
  write_file("plan.json", saved.encode(summer() catch _ { panic("it's valid") }))
  open_plan()
}

test "q asks before it leaves a plan that can't be saved" with scenarios {
  with_machine(() => {
    process = open_example()
    write_file("plan.json", "somebody else's")
    process.type_text("2-q")
    expect shows(process, "The plan can't be saved.") and shows(process, "y yes")

    process.type_text(each("n", "\x1b"))
    expect process.wait_for_exit(5s) is none and not shows(process, "Are you sure?")
    expect shows(process, "Apr-Dec  Aurora FR > Brio Mobile")

    process.type_text("qy")
    expect process.wait_for_exit(5s) == 1 and read_file("plan.json") == "somebody else's"
    expect process.terminal_output().contains(`"bill": "649960.00"`)
  })
}

test "q asks nothing if the plan can be saved, even if the last try failed" with scenarios {
  with_machine(() => {
    process = open_example()
    if each(false, true) {
      write_file("plan.json", "somebody else's")
      process.type_text("2-")
      expect shows(process, "Not saved")
      remove_file("plan.json")
      process.type_text("q")
    } else {
      process.type_text("2-q")
    }

    expect process.wait_for_exit(1s) == 0
    expect (read_file("plan.json") else "").contains(`"bill": "649960.00"`)
    expect not process.terminal_output().contains("Are you sure?")
  })
}

test "the question says so if a save succeeds while it's open" with scenarios {
  with_machine(() => {
    process = open_plan()
    write_file("plan.json", "somebody else's")
    process.type_text("aFrance\rq")
    expect shows(process, "The plan can't be saved.")
    remove_file("plan.json")
    wait(3s)
    expect shows(process, "saved after all")
    process.type_text("y")
    expect process.wait_for_exit(1s) == 0 and saved_countries() == ["France"]
  })
}

test "Ctrl-C and signals never ask, or wait for an answer" with scenarios {
  with_machine(() => {
    process = open_example()
    write_file("plan.json", "somebody else's")
    process.type_text(each("2-", "2-q"))
    wait(10ms)
    if each(false, true) { process.type_text("\x03") } else { process.signal(each(:term, :hup)) }
    expect process.wait_for_exit(10s) is some(code) and code != 0
    expect process.terminal_output().contains(`"bill": "649960.00"`)
    expect read_file("plan.json") == "somebody else's"
  })
}

test "saving resumes once somebody else's file is moved away" with scenarios {
  with_machine(() => {
    process = open_plan()
    write_file("plan.json", "somebody else's")
    process.type_text("aFrance\r")
    expect shows(process, "Not saved") and read_file("plan.json") == "somebody else's"
    remove_file("plan.json")
    expect becomes_true(5s, () => saved_countries() == ["France"])
    expect not shows(process, "Not saved")
  })
}

test "a save that fails at any point is tried again" with scenarios {
  with_machine(() => {
    write_file("plan.json", saved.encode(two_countries() catch _ { panic("it's valid") }))
    process = open_plan()
    set_disk_fault(:error_after(each(0..6)), optional: true)
    process.type_text("aItaly\r")
    wait(1s)
    set_disk_fault(:ok)
    process.type_text("aMalta\rq")
    expect process.wait_for_exit(5s) == 0
    expect saved_countries() == ["France", "Spain", "Italy", "Malta"]
  })
}

test "a power cut leaves the old plan or the new one" with scenarios {
  with_machine(() => {
    write_file("plan.json", saved.encode(two_countries() catch _ { panic("it's valid") }))
    process = open_plan()
    simulate(() => {
      process.type_text("aItaly\r")
      wait(1s)
    })

    scenarios.power_loss()
    expect saved_countries() is ["France", "Spain"] | ["France", "Spain", "Italy"]
  })
}

test "a file that isn't a plan is left alone" with scenarios {
  with_machine(() => {
    write_file("plan.json", "shopping list")
    result = run_command("plan.json")
    expect result.exit_code == 1 and result.stderr.contains("that isn't a valid plan")
    expect read_file("plan.json") == "shopping list"
  })
}

test "it needs a file and a terminal" with scenarios {
  with_machine(() => {
    expect run_command("").exit_code == 2
    result = run_command("plan.json")
    expect result.exit_code == 1 and result.stderr.contains("can't use the terminal")
  })
}

test "the lists and the bill that t gives are saved" with scenarios {
  with_machine(() => {
    process = open_example()

    // Spain's deal lapses, and the months up to September close.
    process.type_text("]2e" + "\x1b[B".repeat(3) + "\ry" + "cy".repeat(6) + "5t")
    expect shows(process, "Took 2 suggestions. Year's bill -78,970.00.")
    process.type_text("q")
    expect process.wait_for_exit(1s) == 0

    contents = read_file("plan.json") else panic("it was saved")
    expect contents.contains(`"bill": "956100.00"`)
    plan = saved.decode(contents) catch e { panic("{e.reason}") }
    for month in 0..12 {
      lists = plan.countries[..2].map(country => country.lists[month])
      expect lists == if month < 9 { [[0, 1, 2], [0, 1]] } else { [[1, 0, 2], [1, 0]] }
    }
  })
}
