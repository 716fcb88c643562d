// These tests run the real main on a fake terminal. Time is simulated, so waiting takes no time.
import sockets { FakeSignals }
import system { FakeDisk, FakeEnv, FakeLog, FakeStdin, FakeStdout }
import unix { FakeTerminal }
import ./helpers { sample }

fn disk_with_sample() -> FakeDisk {
  var disk = FakeDisk.new()
  for source in sample() { disk.files["act/{source.name}"] = copy source.text.bytes }
  disk.files["act/scan.pdf"] = [0xff]
  disk
}

with Env = FakeEnv { vars: Map(), arguments: ["act", "--on", "2010-06-30"] },
  Fs, Disk, FileInfo = disk_with_sample(),
  Log = FakeLog.new(),
  Signals = FakeSignals.new(),
  Stdin = FakeStdin { input: [], stays_open: true },
  Stdout, Console = FakeStdout.new(),
  Terminal = FakeTerminal.new()

test "q quits, and the terminal is put back" {
  // If the q were lost, the program would rightly keep running.
  run_as_written()
  Stdin.after(2s, "q")
  expect main() == 0 and Terminal.mode is :normal
  expect Stdout.out.contains("Wednesday 30 June 2010")
}

test "Ctrl-C isn't a success" {
  run_as_written()
  Stdin.after(1s, "\x03")
  expect main() == 130
}

test "the terminal is put back after SIGTERM" {
  run_as_written()  // If the signal were lost, the program would rightly keep running.
  Signals.after(1s, :term)
  _ = main()
  expect Terminal.mode is :normal and Signals.exit_signal == :term
}

test "the program says so if there's no terminal" {
  Terminal.attached = false
  expect main() == 1 and Log.lines.any(line => line.contains("can't use the terminal"))
}

test "files can be named one by one, and the day is today unless it's given" {
  run_as_written()
  Env.arguments = ["act/amendments.txt", "act/harbor-act.txt"]
  Stdin.after(1s, "q")
  expect main() == 0
  expect Stdout.out.contains(zone.format("%-d %B %Y", Clock.now()))
}

test "a folder stands for the .txt files directly in it, but not for hidden ones" {
  run_as_written()
  sections = List.filled_by(4, at => "section {at + 1}: Part {at + 1}\n").join("")
  Fs.files["quay/act.txt"] = concat(["statute: Quay Act\neffective: 2000-01-01\n", sections])
  for at, name in ["ONE.TXT", ".two.txt", "old/three.txt", "four.text"] {
    dates = "passed: 2001-01-01\neffective: 2001-01-01"
    Fs.files["quay/{name}"] = concat(["amendment {at + 1}: Act\n{dates}\nrepeal {at + 1}"])
  }

  Env.arguments = ["quay", "--on", "2002-01-01"]
  Stdin.after(1s, "q")
  expect main() == 0 and not Stdout.out.contains("aside")
  screen = Stdout.out.utf8_lossy()
  expect screen.contains("1 [repealed] Part 1") and screen.count("[repealed]") == 1
}

test "a file that can't be read or understood stops the program, since the law would be incomplete" {
  (content, message) = each(
    ("amendment 11: A\nrepeal 4", "act/more.txt:2: expected a line such as “passed: 2001-04-30”"),
    (
      "amendment 11: A\npassed: 2010-01-01\neffective: 2010-01-01\nrestate 2\nsection 2(a) was 3",
      "act/more.txt:5: “was” has to name a subdivision of 2",
    ),
    ("statute", "act/more.txt:1: expected “:”"),
  )
  Fs.files["act/more.txt"] = copy content.bytes
  expect main() == 1 and Log.lines.any(line => line.contains(message))

  Env.arguments = ["act/harbor-act.txt", each("act/scan.pdf", "missing.txt")]
  expect main() == 1 and Stdout.out.is_empty()
}

test "the program needs a file, and a real date" {
  Env.arguments = if each(true, false) { [] } else { ["act", "--on", "2010-02-30"] }
  expect main() == 2
}
