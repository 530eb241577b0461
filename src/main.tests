// These tests run the real main on a fake terminal. Time is simulated, so waiting takes no time.
import sockets { FakeSignals }
import system { FakeDisk, FakeEnv, FakeLog, FakeStdin, FakeStdout }
import unix { FakeTerminal }
import ./screens { sample }

fn disk_with_sample() -> FakeDisk {
  var disk = FakeDisk.new()
  disk.files["staff.json"] = sample
  disk
}

with Env = FakeEnv { vars: Map(), arguments: ["staff.json", "--me", "priya"] },
  Fs, Disk = disk_with_sample(),
  Log = FakeLog.new(),
  Signals = FakeSignals.new(),
  Stdin = FakeStdin { input: [], stays_open: true },
  Stdout, Console = FakeStdout.new(),
  Terminal = FakeTerminal.new()

test "Ctrl-Q quits, and the terminal is put back" {
  // If the key were lost, the program would rightly keep running.
  run_as_written()
  Stdin.after(1s, "neev")
  Stdin.after(2s, "\x11")
  expect main() == 0 and Terminal.mode is :normal
  expect Stdout.out.contains("sounds like")
}

test "q and Ctrl-Q each quit from a page and from the plan" {
  run_as_written()
  Stdin.after(1s, each("sean\r", "sean\rp"))
  Stdin.after(2s, each("q", "\x11"))

  // If that key didn't quit, this one would, with another code.
  Stdin.after(3s, "\x03")
  expect main() == 0
}

test "q doesn't quit from the search" {
  run_as_written()
  Stdin.after(1s, "q")
  Stdin.after(2s, "\x03")
  expect main() == 130
}

test "Ctrl-C isn't a success" {
  run_as_written()
  Stdin.after(1s, "\x03")
  expect main() == 130
}

test "the terminal is put back after SIGTERM" {
  run_as_written()  // If the signal were lost, the program would rightly keep running.
  Signals.after(1s, :term)
  _ = main()
  expect Terminal.mode is :normal and Signals.exit_signal == :term
}

test "it says so if there's no terminal" {
  Terminal.attached = false
  expect main() == 1 and Log.lines.any(line => line.contains("can't use the terminal"))
}

test "a missing or invalid file is reported before the screen opens" {
  Fs.files["staff.json"] = sample.replace(`"manager": "xiao"`, `"manager": "zed"`)
  expect main() == 1 and Log.lines[0] == "staff: staff.json: unknown manager zed for lakshmi"
  Env.arguments = ["other.json"]
  expect main() == 1 and Log.lines[1].contains("no such file") and Stdout.out.is_empty()
}

test "hours on the 12-hour clock are reported before the screen opens" {
  run_as_written()
  Fs.files["staff.json"] = sample.replace("mon-fri 09:00-17:00", "mon-fri 9:00-5:00")
  Stdin.after(1s, "\x11")
  expect main() == 1 and Stdout.out.is_empty()
  expect Log.lines[0].contains(`"mon-fri 9:00-5:00"`) and Log.lines[0].contains("24-hour clock")
}

test "an unknown --me is refused" {
  Env.arguments = ["staff.json", "--me", "zed"]
  expect main() == 2 and Log.lines == ["staff: nobody has the id zed"]
}

test "--day chooses the day, within the calendar" {
  run_as_written()
  Env.arguments = ["staff.json", "--me", "priya", "--day", "9999-12-31"]
  expect main() == 2
  Env.arguments = ["staff.json", "--me", "priya", "--day", "2027-06-07"]
  Stdin.after(1s, "\x11")
  expect main() == 0 and Stdout.out.contains("Mon 7 Jun 2027")
}
