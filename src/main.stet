// textiles FOLDER
//
// Plans a museum's display cases from the keyboard.
import cli
import io
import screen_io { ScreenIo }
import system
import terminal
import zone { Zone }
import extra/term_ui as ui
import ./app { App }
import ./resting { Today }
import ./sample
import ./view

// Plans which textile hangs in which case, within each one's allowance of light.
data Options is cli.Cli {}

// How long the program has to finish after a signal such as SIGTERM.
const time_to_stop = 5s

type Failure { message: LogLine }

fn today_in(local: Zone) -> Today? { Today.of(local.to_local(Clock.now()).date) }

fn run_on_screen(edit app: App, local: Zone) -> ui.Ending {
  options = ui.Options { uses_mouse: false, uses_alt: false }
  (ending, received) = terminal.full_screen(time_to_stop, screen => with ScreenIo = screen.io() {
    ui.run(edit app, options, (edit draft, edit provider) => with ui.View = edit provider {
      // The timer only makes the view run again, so that an idle screen notices a new day.
      _ = ui.every("calendar", 1m)
      draft.set_today(today_in(local) else panic("the clock has left the calendar"))
      view.show(edit draft)
    })
  }) catch e {
    fail Failure { message: "can't use the terminal: {e}" }
  }

  // If a signal stopped the program, it exits by that signal once main has returned.
  if received is some(signal) { Signals.exit_with_signal(signal) }
  ending
}

fn run() -> ui.Ending {
  local = zone.local(system.time_zone()) catch e { fail Failure { message: "{e}" } }
  today = today_in(local) else fail Failure { message: "the computer's date is out of range" }
  museum = sample.museum(today) catch _ {
    fail Failure { message: "the sample doesn't fit in the calendar around the computer's date" }
  }

  var app = App.new(museum, today)
  run_on_screen(edit app, local)
}

fn main() -> u8 {
  _ = cli.read<Options>("textiles") catch e { return cli.report(e) }
  ending = run() catch failure { return io.report(1, "textiles: {failure.message}") }
  match ending {
    :quit => 0
    :interrupted => 130  // as a shell reports Ctrl-C
  }
}
