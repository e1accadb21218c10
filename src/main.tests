// These tests run the real main on a simulated machine.
import time
import extra/tui
import server/scenarios {
  HostProcess, becomes_true, move_clock, power_loss, read_file, remove_file, run_command,
  set_disk_fault, start_command, wait, write_file,
}
import ./catalog { PastLight, Piece, PieceId }
import ./fixtures

fn screen(program: HostProcess) -> Text {
  var pane = tui.Pane.new(80, 24, 0)
  _ = pane.push(program.terminal_output().bytes)
  pane.frame(0).text()
}

// Types the keys, and waits for the screen to show the text.
fn press(program: HostProcess, keys: Str, expected: Str) {
  program.type_text(keys)
  expect becomes_true(5s, () => screen(program).contains(expected))
}

fn open_sample() -> HostProcess {
  program = start_command("plan --sample", has_terminal: true)
  press(program, "", "Entrance case")
  program
}

fn open_sample_on_jan_9() -> HostProcess {
  move_clock((time.parse("2027-01-09T12:00:00Z") else panic("it's a time")) - Clock.now())
  open_sample()
}

fn saved_museum() -> Museum {
  text = read_file("plan/museum.json") else panic("nothing is saved")
  saved.decode(text) catch invalid { panic("{invalid.reason}") }
}

// The length of the sample's first booking, which begins as 8 months.
fn saved_length() -> Int {
  museum = saved_museum()
  museum.lane(museum.cases.keys()[0])[0].span.length()
}

test "a change is saved by the time it's shown, however the program ends" with scenarios {
  scenarios.run(main, autostart: false, () => {
    first = open_sample()
    press(first, "+", "stays for 9 months")
    match each(0..4) {
      0 => {
        first.type_text("q")
        expect first.wait_for_exit(5s) == 0
      }
      1 => {
        first.type_text("\x03")
        expect first.wait_for_exit(5s) == 130
      }
      2 => {
        first.signal(:term)
        _ = first.wait_for_exit(5s)
      }
      else => power_loss()
    }

    expect saved_length() == 9
    press(open_sample(), "+", "stays for 10 months")
  })
}

test "a loan is the same after quitting and reopening" with scenarios {
  scenarios.run(main, autostart: false, () => {
    first = open_sample()
    press(first, "2/red wedding\rsPuebla\t2127-09\t2128-05\t50\t240\r6", "108,000 of 120,000")
    listed = screen(first)
    first.type_text("q")
    expect first.wait_for_exit(5s) == 0
    calendar = read_file("plan/changeovers.csv") else panic("there's no calendar")
    expect calendar.contains("2128-06,Puebla,Red wedding huipil (no. 2),,Is back from Puebla")

    second = open_sample()
    press(second, "6", "Most lux")
    expect screen(second) == listed
  })
}

test "a merge is saved, and the duplicate's light record goes" with scenarios {
  scenarios.run(main, autostart: false, () => {
    first = open_sample_on_jan_9()
    press(first, "2aRed wedding huipil\t\t\t90\t112\t300,000\t5\r", "Saved #15")
    press(first, "raPuebla\t2026-01\t2026-09\t50\t240\r", "Sep 2026")
    press(first, "\x1bw", "Wrote changeovers.csv")
    expect read_file("plan/light-records/piece-15.csv") is not none
    press(first, "m2\ry", "Merged #15")
    first.type_text("q")
    expect first.wait_for_exit(5s) == 0
    expect read_file("plan/light-records/piece-15.csv") is none
    kept = read_file("plan/light-records/piece-2.csv") else panic("there's no record")
    expect kept.count("past,Puebla,50,240.00,") == 9

    second = open_sample()
    press(second, "2", "Technique")
    numbers = screen(second).lines()[3..].filter_map(row => (try row.words().first()).to_int())
    expect numbers.sorted() == List.filled_by(14, at => at + 1)
  })
}

test "a new piece that gets a removed one's number takes over its light record" with scenarios {
  scenarios.run(main, autostart: false, () => {
    program = open_sample_on_jan_9()
    press(program, "w", "Wrote changeovers.csv")
    press(program, "2/heron\rx", "Removed Heron servilleta.")
    press(program, "aRebozo\tMitla\tIkat\t70\t110\t25,000\t3\r", "Saved Rebozo.")
    program.type_text("q")
    expect program.wait_for_exit(5s) == 0
    record = read_file("plan/light-records/piece-14.csv") else panic("there's no record")
    expect record.contains("Piece,Rebozo (no. 14)") and not record.contains("Heron")
  })
}

test "a file that has a piece booked while it's away is left alone" with scenarios {
  scenarios.run(main, autostart: false, () => {
    before = saved.encode(fixtures.small_museum([fixtures.booking(1, 1, "2027-01", "2027-03")]))
      .replace(`"absences": []`, `"absences": [{"piece": 1, "place": "Store", "first": "2027-03"}]`)
    write_file("plan/museum.json", before)
    result = run_command("plan")
    expect result.exit_code == 1 and result.stderr.contains("Huipil 1 is in Case 1, Jan 2027 to")
    expect read_file("plan/museum.json") == before
  })
}

test "a program that's left open notices the day when a piece is due" with scenarios {
  scenarios.run(main, autostart: false, () => {
    program = open_sample()
    press(program, "n", "It must come down before")
    move_clock(24h * 100)
    expect becomes_true(2m, () => screen(program).contains("It must come down now."))
  })
}

test "the reports are written at w, and again on the way out" with scenarios {
  scenarios.run(main, autostart: false, () => {
    program = open_sample()
    press(program, "w", "Wrote changeovers.csv")
    before = read_file("plan/light-records/piece-1.csv") else panic("there's no record")
    program.type_text("+q")
    expect program.wait_for_exit(5s) == 0
    after = read_file("plan/light-records/piece-1.csv") else panic("the record is gone")
    expect after.lines().size == before.lines().size + 1
  })
}

test "reports that can't be written are reported" with scenarios {
  scenarios.run(main, autostart: false, () => {
    write_file("plan/light-records", "a file that's in the way")
    program = open_sample()
    press(program, "w", "Can't write the reports")
    program.type_text("+q")
    expect program.wait_for_exit(5s) == 1 and saved_length() == 9
  })
}

test "a second copy is turned away while the first is open" with scenarios {
  scenarios.run(main, autostart: false, () => {
    first = open_sample()
    second = run_command("plan")
    expect second.exit_code == 1 and second.stderr.contains("open in another window")
    press(first, "+", "stays for 9 months")
    expect saved_length() == 9
  })
}

test "a save that fails is shown, and tried again" with scenarios {
  scenarios.run(main, autostart: false, () => {
    program = open_sample()
    set_disk_fault(:full)
    press(program, "+", "NOT SAVED")
    expect saved_length() == 8
    set_disk_fault(:ok)
    expect becomes_true(5s, () => not screen(program).contains("NOT SAVED"))
    expect saved_length() == 9
  })
}

test "a museum that can't be saved is printed at the end" with scenarios {
  scenarios.run(main, autostart: false, () => {
    program = open_sample()
    set_disk_fault(:full)
    program.type_text("+q")
    expect program.wait_for_exit(5s) == 1
    expect program.terminal_output().contains(`"name": "Heron servilleta"`)
  })
}

test "a file that isn't a museum is left alone" with scenarios {
  scenarios.run(main, autostart: false, () => {
    write_file("plan/museum.json", each("", "shopping list"))
    before = read_file("plan/museum.json")
    result = run_command("plan --sample")
    expect result.exit_code == 1 and result.stderr.contains("can't read museum.json")
    expect read_file("plan/museum.json") == before
  })
}

test "it stops if museum.json can't be opened" with scenarios {
  scenarios.run(main, autostart: false, () => {
    write_file("plan/museum.json/notes", "mine")
    result = run_command("plan --sample")
    expect result.exit_code == 1 and result.stderr.contains("can't read museum.json")
    expect read_file("plan/museum.json/notes") == "mine"
  })
}

test "it says so if there's no terminal" with scenarios {
  scenarios.run(main, autostart: false, () => {
    result = run_command("plan")
    expect result.exit_code == 1 and result.stderr.contains("can't use the terminal")
  })
}

test "a folder that has lost its museum.json keeps its light records" with scenarios {
  scenarios.run(main, autostart: false, () => {
    write_file("plan/light-records/piece-1.csv", "the only copy")
    program = start_command("plan", has_terminal: true)
    program.type_text("q")
    exit_code = program.wait_for_exit(5s)
    expect read_file("plan/light-records/piece-1.csv") == "the only copy"
    expect exit_code == 1 and program.terminal_output().contains("museum.json is missing")
    expect read_file("plan/museum.json") is none
  })
}

const kept_files: List<Text> = [
  "museum.json", "changeovers.csv", "light-records/piece-1.csv", "light-records/piece-14.csv",
]

test "opening and leaving changes no file, whichever of the others have been lost" with scenarios {
  scenarios.run(main, autostart: false, () => {
    first = open_sample()
    first.type_text("+q")
    expect first.wait_for_exit(5s) == 0

    var survivors = Map<Text, Text>()
    for name in kept_files {
      if each(false, true) { continue }
      contents = read_file("plan/{name}") else panic("{name} wasn't written")
      write_file("damaged/{name}", contents)
      survivors[name] = contents
    }

    second = start_command(each("damaged", "damaged --sample"), has_terminal: true)
    second.type_text("q")
    exit_code = second.wait_for_exit(5s)
    for name, contents in survivors { expect read_file("damaged/{name}") == contents }
    expect exit_code == if survivors.is_empty() or survivors.has("museum.json") { 0 } else { 1 }
  })
}

fn with_past_light(take museum: Museum) -> Text {
  span = fixtures.span("2026-01", "2026-09")
  past = PastLight { span, lux: 50, hours: 240, place: "Puebla" }
  museum.put_piece(Piece { ..museum.piece(PieceId(2)), past: [past] })
  saved.encode(museum)
}

const why_not_saved = "museum.json was changed outside this window"

test "a museum.json that's edited while a window is open is left alone" with scenarios {
  scenarios.run(main, autostart: false, () => {
    program = open_sample()
    edited = with_past_light(saved_museum())
    write_file("plan/museum.json", edited)
    keys = each("+w", "+", "w", "")
    if not keys.is_empty() { press(program, keys, why_not_saved) }
    program.type_text("q")
    expect program.wait_for_exit(5s) == 1
    expect program.terminal_output().contains(`"name": "Heron servilleta"`)
    expect program.terminal_output().contains("it's printed above: {why_not_saved}")
    expect read_file("plan/museum.json") == edited and read_file("plan/changeovers.csv") is none
  })
}

test "a museum.json that's only missing is saved again on leaving" with scenarios {
  scenarios.run(main, autostart: false, () => {
    program = open_sample()
    before = read_file("plan/museum.json")
    remove_file("plan/museum.json")
    program.type_text("q")
    expect program.wait_for_exit(5s) == 0 and read_file("plan/museum.json") == before
    _ = open_sample()
  })
}

// What the curator does in the window, and what happens to its file meanwhile.
type Event = lengthen | write_reports | edit_file | delete_file | put_file_back

fn reports_on_disk() -> List<Text?> { kept_files[1..].map(name => read_file("plan/{name}")) }

test "whatever happens to the file, a window only replaces what it has read or saved" (
  events: [Event; 6],
) with scenarios {
  scenarios.run(main, autostart: false, () => {
    program = open_sample()
    var own = saved.encode(saved_museum()), length = 8

    // What somebody else has left in the file, and the reports as they were then.
    var theirs: (Text, List<Text?>)? = none
    for at, event in events {
      match event {
        :lengthen => {
          length += 1
          press(program, "+", "stays for {length} months")
        }
        :write_reports => program.type_text("w")
        :edit_file => {
          // It's the same size, and may have the same time, as the window's own.
          edited = own.replace("Pansy blouse", "Pansy no. 1{at}")
          write_file("plan/museum.json", edited)
          theirs = (edited, reports_on_disk())
        }
        :delete_file => {
          if read_file("plan/museum.json") is not none { remove_file("plan/museum.json") }
          theirs = none
        }
        :put_file_back => {
          write_file("plan/museum.json", own)
          theirs = none
        }
      }

      wait(3s)  // A save that has failed is tried again in this time.
      if theirs is some((edited, reports)) {
        expect read_file("plan/museum.json") == edited and reports_on_disk() == reports
        if event is :lengthen | :write_reports { expect screen(program).contains(why_not_saved) }
      } else {
        expect not screen(program).contains("NOT SAVED")
        own = read_file("plan/museum.json") else own
      }
    }

    program.type_text("q")
    exit_code = program.wait_for_exit(5s)
    if theirs is some((edited, reports)) {
      expect read_file("plan/museum.json") == edited and reports_on_disk() == reports
      expect exit_code == 1 and program.terminal_output().contains(`"name": "Pansy blouse"`)
    } else {
      expect exit_code == 0 and saved_length() == length
      expect reports_on_disk().all(report => report is not none)
    }
  })
}
