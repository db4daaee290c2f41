// These tests run the real main on a fake terminal. Time is simulated, so waiting takes no time.
import sockets { FakeSignals }
import system { FakeEnv, FakeLog, FakeStdin, FakeStdout }
import unix { FakeTerminal }
import extra/tui
import ./scene { cells_of, mark_on }
import ./town

with Env = FakeEnv.new(),
  Log = FakeLog.new(),
  Signals = FakeSignals.new(),
  Stdin = FakeStdin { input: [], stays_open: true },
  Stdout, Console = FakeStdout.new(),
  Terminal = FakeTerminal.new()

test "q quits, and the terminal is put back" {
  // If the q were lost, the program would rightly keep running.
  run_as_written()
  Stdin.after(1s, "\r")
  Stdin.after(2s, "qq")
  expect main() == 0 and Terminal.mode is :normal
  expect Stdout.out.contains("Ridge Road")
}

test "Ctrl-C isn't a success" {
  run_as_written()
  Stdin.after(1s, "\x03")
  expect main() == 130
}

test "the terminal is put back after SIGTERM" {
  run_as_written()  // If the signal were lost, the program would rightly keep running.
  Signals.after(1s, :term)
  _ = main()
  expect Terminal.mode is :normal and Signals.exit_signal == :term
}

test "it says so if there's no terminal" {
  Terminal.attached = false
  expect main() == 1 and Log.lines.any(line => line.contains("can't use the terminal"))
}

test "--storm picks the storm" {
  run_as_written()
  Env.arguments = ["--storm", "4321"]
  Stdin.after(1s, "\r")
  Stdin.after(2s, "qq")
  expect main() == 0 and Stdout.out.contains("Storm 4321")
}

test "a storm's number that's out of range is refused" {
  Env.arguments = ["--storm", each("-1", "4294967296", "wet")]
  expect main() == 2
}

// What a terminal showed just before the program gave its screen back.
fn last_screen() -> tui.Frame {
  var terminal = tui.Pane.new(80, 24, 0)
  _ = terminal.push(Stdout.out.cut_bytes("\x1b[?1049l").0)
  terminal.frame(0)
}

test "with 16 colors, the slopes and Orchard Park's walls and grass can be seen" {
  run_as_written()
  Env.vars["TERM"] = each("xterm", "screen", "tmux", "linux")
  Env.arguments = ["--storm", "2"]
  Stdin.after(1s, "\r")
  Stdin.after(1100ms, "qq")
  expect main() == 0 and not Stdout.out.contains("38;5;")

  cells = cells_of(last_screen())
  for (column, row, mark) in [
    (0, 2, " ›"),
    (6, 4, "v "),
    (1, 3, "▔▔"),
    (1, 6, "▁▁"),
    (1, 4, " ."),
  ] {
    expect mark_on(cells, town.tile_at(column, row)) == mark
    for (_, style) in cells[row][2 * column..2 * column + 2] {
      expect style.color != style.background
    }
  }
}
