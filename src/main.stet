// textiles FOLDER [--sample]
//
// Plans a museum's display cases from the keyboard. The plan is saved in FOLDER as it changes.
import cli
import io
import screen_io { ScreenIo }
import system
import terminal
import zone { Zone }
import extra/term_ui as ui
import ./app { App }
import ./folder { Seen }
import ./months { Today }
import ./museum { Museum }
import ./opening { Schedule }
import ./sample
import ./saved
import ./view

// Plans which textile hangs in which case, within each one's allowance of light.
data Options {
  folder: cli.File,  // where the museum is kept
  sample: Bool,      // if the folder has no museum yet, begin with a made-up one
}

Options is cli.Cli { folder as "FOLDER" }

// The folder is locked before it's read, and nothing is saved over a file that couldn't be read.
claim before folder.load(_, _) { folder.claim_for_this_run returned _ }
claim before folder.save(_, _, _, _) { folder.load returned _ }

claim never uses files except [
  files.read,
  folder.claim_for_this_run,
  folder.save,
  folder.write_reports,
]

// How long the program has to finish after a signal such as SIGTERM.
const time_to_stop = 5s
const retry_interval = 2s

type Failure { message: LogLine }

type State { app: App, seen: Seen }

fn today_in(local: Zone) -> Today? { Today.of(local.to_local(Clock.now()).date) }

fn load_or_create(path: Path, edit seen: Seen, wants_sample: Bool, today: Today) -> Museum {
  found = folder.load(path, edit seen) catch e {
    reason: LogLine = match e {
      io.Error(problem) => "{problem}"
      saved.Invalid(invalid) => system.unquoted_line(invalid.reason)
    }

    fail Failure { message: "can't read museum.json: {reason}" }
  }

  if found is some(museum) { return museum }

  // The reports may be all that's left of a museum, and a new one's would replace them.
  has_reports = folder.has_reports(path) catch e {
    fail Failure { message: "can't use the folder: {e}" }
  }

  if has_reports {
    fail Failure {
      message: "museum.json is missing, but its reports are here. Put it back, or to begin again, move changeovers.csv and light-records away",
    }
  }

  created = if wants_sample {
    sample.museum(today) catch _ {
      fail Failure { message: "the computer's date is out of range" }
    }
  } else {
    Museum.new(Schedule.usual())
  }

  folder.save(path, edit seen, created, revision: 0) catch e {
    fail Failure { message: "can't save the museum: {e}" }
  }

  created
}

fn save_or_warn(path: Path, edit state: State) {
  state.app.save_problem = none
  folder.save(path, edit state.seen, state.app.museum, state.app.revision) catch e {
    state.app.save_problem = "{e}"
  }
}

fn autosave(path: Path, edit state: State) {
  has_changed = ui.has_changed("revision", "{state.app.revision}")
  if has_changed or (state.app.save_problem is not none and ui.every("retry", retry_interval)) {
    save_or_warn(path, edit state)
  }
}

fn write_reports(path: Path, edit state: State) {
  save_or_warn(path, edit state)
  edit app = state.app
  folder.write_reports(path, state.seen, app.museum, app.today) catch e {
    return app.warn("Can't write the reports: {e}")
  }

  app.tell("Wrote changeovers.csv, and a file for each piece in light-records.")
}

fn run_on_screen(path: Path, edit state: State, local: Zone) -> ui.Ending {
  options = ui.Options { uses_mouse: false, uses_alt: false }
  (ending, received) = terminal.full_screen(time_to_stop, screen => with ScreenIo = screen.io() {
    ui.run(edit state, options, (edit draft, edit provider) => with ui.View = edit provider {
      // The timer only makes the view run again, so that an idle screen notices a new day.
      _ = ui.every("calendar", 1m)
      draft.app.set_today(today_in(local) else panic("the clock has left the calendar"))
      view.show(edit draft.app)
      autosave(path, edit draft)
      help = if draft.app.screen is :calendar { "write it, and the light records" } else { "" }
      if ui.is_pressed(:char('w'), help: help) { write_reports(path, edit draft) }
    })
  })

  // If a signal stopped the program, it exits by that signal once main has returned.
  if received is some(signal) { Signals.exit_with_signal(signal) }
  ending
}

fn run(options: Options) -> ui.Ending {
  local = zone.local(system.time_zone()) catch e { fail Failure { message: "{e}" } }
  today = today_in(local) else fail Failure { message: "the computer's date is out of range" }
  path = options.folder.path()
  _lock = folder.claim_for_this_run(path) catch e {
    if e.reason is :busy {
      fail Failure { message: "that museum is open in another window" }
    }

    fail Failure { message: "can't use the folder: {e}" }
  }

  var seen = Seen.new()
  app = App.new(load_or_create(path, edit seen, options.sample, today), today)
  var state = State { app, seen }
  ending = run_on_screen(path, edit state, local) catch e {
    save_before_leaving(path, edit state)
    fail Failure { message: "can't use the terminal: {e}" }
  }

  save_before_leaving(path, edit state)
  folder.write_reports(path, state.seen, state.app.museum, state.app.today) catch e {
    fail Failure { message: "the museum is saved, but its reports can't be written: {e}" }
  }

  ending
}

fn save_before_leaving(path: Path, edit state: State) {
  folder.save(path, edit state.seen, state.app.museum, state.app.revision) catch e {
    Console.print(saved.encode(state.app.museum))
    fail Failure { message: "can't save museum.json, so it's printed above: {e}" }
  }
}

fn main() -> u8 {
  options = cli.read<Options>("textiles") catch e { return cli.report(e) }
  ending = run(options) catch failure { return io.report(1, "textiles: {failure.message}") }
  match ending {
    :quit => 0
    :interrupted => 130  // as a shell reports Ctrl-C
  }
}
