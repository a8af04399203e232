// What the command does to the folder that it saves in.
import file_details
import io
import system
import server/scenarios { CommandResult, main_host, read_file, run_command, write_file }
import /src/main { gate, talk, talk_table, with_tool }

test "saves a file for each sheet" with scenarios {
  with_tool(() => {
    expect run_command("gate -o new/sheets --lines 1").exit_code == 0
    expect (read_file("new/sheets/sheet-1.svg") else "").contains("Who goes there?")
    expect (read_file("new/sheets/sheet-2.svg") else "").contains("Go on, then.")
    expect read_file("new/sheets/sheet-3.svg") is none
  })
}

test "exits with 3 if it can't save" with scenarios {
  with_tool(() => {
    write_file("taken", "")
    result = run_command("gate -o taken")
    expect result.exit_code == 3 and result.stdout == "" and result.stderr.contains("taken")
  })
}

test "removes its own leftover sheets, and nobody else's files" with scenarios {
  with_tool(() => {
    expect run_command("gate -o out --lines 1").exit_code == 0
    write_file("out/sheet-3.svg", "<svg/>")
    write_file("out/sheet-2-copy.svg", read_file("out/sheet-2.svg") else "")
    expect run_command("gate -o out").exit_code == 0
    expect (read_file("out/sheet-1.svg") else "").contains("Go on, then.")
    expect read_file("out/sheet-2.svg") is none
    expect read_file("out/sheet-3.svg") == "<svg/>"
    expect read_file("out/sheet-2-copy.svg") is not none
  })
}

test "never saves a sheet over the conversation" with scenarios {
  with_tool(() => {
    write_file("sheet-1.svg", gate)
    expect run_command("sheet-1.svg -o .").exit_code == 3
    expect read_file("sheet-1.svg") == gate
  })
}

test "saves nothing if a later sheet would replace the conversation" with scenarios {
  with_tool(() => {
    write_file("sheet-2.svg", gate)
    expect run_command("sheet-2.svg -o . --lines 1").exit_code == 3
    expect read_file("sheet-2.svg") == gate and read_file("sheet-1.svg") is none
  })
}

test "keeps a renamed copy of a sheet, and a folder that's named like one" with scenarios {
  with_tool(() => {
    expect run_command("gate -o out/sheet-9.svg").exit_code == 0
    sheet = read_file("out/sheet-9.svg/sheet-1.svg") else panic("it was just saved")
    copies = ["out/2.svg", "out/sheet-2", "out/sheet-02.svg", "out/sheet-+2.svg"]
    for name in copies { write_file(name, sheet) }
    expect run_command("gate -o out").exit_code == 0
    for name in copies[..] + ["out/sheet-9.svg/sheet-1.svg"] { expect read_file(name) == sheet }
  })
}

test "keeps a sheet that someone has saved under another number" with scenarios {
  with_tool(() => {
    expect run_command("gate -o out").exit_code == 0
    draft = read_file("out/sheet-1.svg") else panic("it was just saved")
    write_file("out/sheet-2026.svg", draft)
    expect run_command("gate -o out").exit_code == 0
    expect read_file("out/sheet-2026.svg") == draft
  })
}

// Everything in the folder `out`, with details that change even if a file is saved as it was.
fn listing() -> List<(Text, io.Stat?)> {
  main_host().run_function(() => {
    io.list_names("out").map(name => (copy name, io.stat_no_follow("out/{name}")))
  })
}

test "spares a drawing that has a sheet's name, and refuses only if it needs that name"
    with scenarios {
  drawing = `<svg xmlns="http://www.w3.org/2000/svg"><title>My own map</title></svg>` + "\n"
  with_tool(() => {
    write_file("talk.txt", talk("> Go on. -> menu"))
    write_file("out/sheet-2.svg", drawing)
    before = listing()
    result = run_command("talk.txt -o out --lines 1")
    expect read_file("out/sheet-2.svg") == drawing and listing() == before
    expect result.exit_code == 3 and result.stdout == "" and result.stderr.contains("sheet-2.svg")

    // The second run replaces the first one's sheet.
    for _ in 0..2 {
      expect run_command("talk.txt -o out") == CommandResult { stdout: "menu: {talk_table}" }
      expect read_file("out/sheet-2.svg") == drawing
    }
  })
}

// What's in the folder under one sheet's name, before a run.
type Found =
  | nothing
  | own_sheet
  | other_sheet(u8)
  | drawing
  | empty_file
  | unreadable_file
  | folder
  | pipe
  | link(LinkTarget)

// A link leads to its own name, with this before it.
table LinkTarget | prefix: Str {
  sheet_inside   | "kept-"
  sheet_outside  | "../earlier/"
  missing        | "missing-"
  itself         | ""
}

type Folder = List<Found> where it.size <= 12

// A conversation of this many lines. Its title looks like the end of a sheet's.
fn long(line_count: Int) -> Text {
  "title: Draft, sheet 3</title>\n" + List.filled_by(line_count, at => "== n{at}\n").join("")
}

// Puts something in the folder `out`. The folder `earlier` has to hold 13 sheets.
fn plant(item: Found, number: Int) {
  name = "sheet-{number}.svg"
  path: Path = "out/{name}"
  match item {
    :nothing => {}
    :own_sheet => io.copy_file("earlier/{name}", path)
    :other_sheet(pick) => io.copy_file("earlier/sheet-{(number + pick % 12) % 13 + 1}.svg", path)
    :drawing => io.save(path, "<svg><title>Map, sheet {number}</title></svg>")
    :empty_file => io.save(path, "")
    :unreadable_file => {
      io.save(path, "<svg/>")
      file_details.chmod(path, 0)
    }
    :folder => io.make_folders(path)
    :pipe => file_details.make_pipe(path, 0o644)
    :link(target) => {
      io.copy_file("earlier/{name}", "out/kept-{name}")
      file_details.make_symlink(system.any_path("{target.prefix}{name}"), path)
    }
  }
}

test "saving changes just its own sheets, or nothing if a name is taken" (drawn: Folder, pick: u8)
    with scenarios {
  set_time_limit(120s)

  // A single sheet with its name free is always saved, whatever else is there.
  (found, count) = each(([Found.nothing] + drawn, 1), (drawn, pick % 13 + 1))
  with_tool(() => {
    write_file("long", long(13))
    expect run_command("long -o earlier --lines 1").exit_code == 0
    main_host().run_function(() => {
      io.make_folders("out")
      for at, item in found { plant(item, at + 1) }
    })

    write_file("long", long(count))
    before = listing()
    result = run_command("long -o out --lines 1")
    after = listing()
    if found.first_items(count).find_where(item => item is not :nothing | :own_sheet) is some(at) {
      expect after == before and result.exit_code == 3 and result.stdout == ""
      expect result.stderr.contains("/sheet-{at + 1}.svg:") and result.stderr.count(".svg") == 1
      return
    }

    expect result.exit_code == 0
    var others = copy before
    for at, item in found {
      if item is :own_sheet { others.retain(entry => entry.0 != "sheet-{at + 1}.svg") }
    }

    expect after.size == others.size + count and others.all(entry => after.has(entry))
    for number in 1..=count {
      expect (read_file("out/sheet-{number}.svg") else "").contains(">Sheet {number} of {count} ")
    }
  })
}

test "replaces a sheet from an earlier version, even one that has been written on" with scenarios {
  old_sheet = """
    <svg xmlns="http://www.w3.org/2000/svg" class="dialogue-sheet" width="960" height="478">
    <title>Another conversation, sheet 1</title>
    <text>Redo this.</text></svg>
    """

  with_tool(() => {
    write_file("out/sheet-1.svg", old_sheet)
    expect run_command("gate -o out").exit_code == 0
    expect (read_file("out/sheet-1.svg") else "").contains("Who goes there?")
  })
}

test "a file that passes for a sheet can't also be the conversation" with scenarios {
  with_tool(() => {
    expect run_command("gate -o out").exit_code == 0
    sheet = read_file("out/sheet-1.svg") else panic("it was just saved")
    write_file("out/sheet-1.svg", sheet.replace("\n", " ") + "\n== halt")
    before = listing()
    expect run_command("out/sheet-1.svg -o out").exit_code == 1 and listing() == before
  })
}

test "two runs can save a conversation in one folder at once" with scenarios {
  with_tool(() => scenarios.check_concurrent("gate -o out --lines 1", "gate -o out --lines 1"))
}

test "a file that can't be read is no obstacle under a name that isn't needed" with scenarios {
  with_tool(() => {
    expect run_command("gate -o out --lines 1").exit_code == 0
    main_host().run_function(() => plant(:unreadable_file, 10))
    expect run_command("gate -o out").exit_code == 0
    expect listing().map(entry => entry.0) == ["sheet-1.svg", "sheet-10.svg"]
  })
}

test "a run that was killed can be run again" with scenarios {
  with_tool(() => {
    write_file("long", long(3))
    expect run_command("long -o out --lines 1").exit_code == 0
    killed = scenarios.start_command("gate -o out --lines 1")
    scenarios.wait(Duration.from_ms(each(0..30)))
    killed.signal(:kill)
    _ = killed.wait_for_exit(1s)
    expect run_command("gate -o out --lines 1").exit_code == 0
    expect listing().map(entry => entry.0) == ["sheet-1.svg", "sheet-2.svg"]
    expect (read_file("out/sheet-2.svg") else "").contains("Go on, then.")
  })
}
