// grate
//
// Every Grate You Clear: a game about a cloudburst, a rake and pipes that you can't see.
import cli
import io
import screen_io { ScreenIo }
import terminal
import extra/term_ui as ui
import ./app { App }
import ./shift
import ./view

// Keep a hillside town's cellars dry through a cloudburst.
data Options {
  storm: shift.Seed?,  // the number of the storm to play, which is otherwise picked at random
}

Options is cli.Cli { storm as "--storm NUMBER" }

// Random storms get short numbers, which are easy to pass on to a friend.
const random_storms = 10_000

// How long the program has to finish after a signal such as SIGTERM.
const time_to_stop = 5s

// Takes over the terminal, runs the view until it ends, and then puts the terminal back.
fn run_on_screen(edit app: App) -> ui.Ending {
  (ending, received) = terminal.full_screen(time_to_stop, screen => with ScreenIo = screen.io() {
    ui.run(
      edit app,
      ui.Options { uses_mouse: false },
      (edit draft, edit provider) => with ui.View = edit provider { view.show(edit draft) },
    )
  })

  // If a signal stopped the program, it exits by that signal once main has returned.
  if received is some(signal) { Signals.exit_with_signal(signal) }
  ending
}

fn main() -> u8 {
  options = cli.read<Options>("grate") catch e { return cli.report(e) }
  var app = App.new(options.storm else u32(Random.below(random_storms)))
  ending = run_on_screen(edit app) catch e {
    return io.report(1, "grate: can't use the terminal: {e}")
  }

  match ending {
    :quit => 0
    :interrupted => 130  // as a shell reports Ctrl-C
  }
}
