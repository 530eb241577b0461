// staff FILE [--me ID] [--day DATE]
import cli
import io
import screen_io { ScreenIo }
import terminal
import extra/term_ui as ui
import ./app { App }
import ./directory { Id }
import ./hours { Day }
import ./staff_file
import ./view

// Finds colleagues by how their names sound, and shows who is covering for anyone away.
data Options {
  file: cli.File,  // the directory, in JSON
  me: Text?,       // your own id in the file (you're asked if it's left out)
  day: Day?,       // the day to show, such as 2027-03-01 (today if it's left out)
}

Options is cli.Cli { file as "FILE", me as "--me ID", day as "--day DATE" }

// How long the program has to finish after a signal such as SIGTERM.
const time_to_stop = 5s

// Esc and then a quick letter is common here, and mustn't be read as Alt.
const ui_options = ui.Options { uses_alt: false }

// Takes over the terminal, runs the view until it ends, and then puts the terminal back.
fn run_on_screen(edit app: App) -> ui.Ending {
  (ending, received) = terminal.full_screen(time_to_stop, screen => with ScreenIo = screen.io() {
    ui.run(edit app, ui_options, (edit draft, edit provider) => with ui.View = edit provider {
      view.show(edit draft, Clock.now())
    })
  })

  // If a signal stopped the program, it exits by that signal once main has returned.
  if received is some(signal) { Signals.exit_with_signal(signal) }
  ending
}

fn main() -> u8 {
  options = cli.read<Options>("staff") catch e { return cli.report(e) }
  bytes = io.read(options.file.path()) catch e { return io.report(1, "staff: {e}") }
  staff = staff_file.parse(bytes) catch e {
    return io.report(1, "staff: {options.file}: {e.message}")
  }

  var me: Id? = none
  if options.me is some(handle) {
    id = staff.find(handle) else return io.report(2, "staff: nobody has the id {handle}")
    me = id
  }

  var app = App.new(staff, me)
  app.chosen_day = options.day
  ending = run_on_screen(edit app) catch e {
    return io.report(1, "staff: can't use the terminal: {e}")
  }

  match ending {
    :quit => 0
    :interrupted => 130  // as a shell reports Ctrl-C
  }
}
