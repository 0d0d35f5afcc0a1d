// Plays a season in the built program, PROGRAM, on a terminal of its own, and checks what it draws.
import exec
import net
import settings
import tasks
import extra/tui

// Plays the program's output on `screen`, which is a terminal emulator, until that shows `text`.
fn wait_for(terminal: net.Conn, edit screen: tui.Pane, text: Str) {
  while not screen.frame(0).text().contains(text) {
    output = tasks.limit_waits(10s, () => terminal.next()) catch _ { none }
    _ = screen.push(output else panic("it didn't show {text}, but {screen.frame(0).text()}"))
  }
}

fn main() {
  program = settings.program("PROGRAM") else panic("PROGRAM isn't set")
  options = exec.Start {
    input: :terminal,
    output: :terminal,
    rows: 24,
    columns: 80,
    input_permit: exec.any_input(),
  }

  :started(child) = exec.start("{program} 1", options) else panic("it didn't start")
  terminal = Exec.stream(child, :input) else panic("it has no terminal")
  var screen = tui.Pane.new(80, 24, 0)
  wait_for(terminal, edit screen, "trailhead")

  // A key is held while a line is drawn over the likely routes, which are the slowest view.
  terminal.add("\tp{"kj".repeat(100)}{"k".repeat(19)}".bytes)
  wait_for(terminal, edit screen, "25 squares, 25% at the steepest, 15 hours")
  terminal.add("pg".bytes)
  wait_for(terminal, edit screen, "Laid 15 squares")
  terminal.add("uuV{"j".repeat(19)}d".bytes)
  wait_for(terminal, edit screen, "29 h left")
  terminal.add("\r".bytes)
  wait_for(terminal, edit screen, "h↑")
  terminal.add("f\r\r\r".bytes)
  wait_for(terminal, edit screen, "24 hours would be lost")
  terminal.add("n{"\ryf".repeat(6)}\r\r\r".bytes)
  wait_for(terminal, edit screen, "Season 1 is over")
  terminal.add("\x1bhh{"k".repeat(13)}r".bytes)
  wait_for(terminal, edit screen, "Raked in 5 units of soil.")

  // Raking is repeated over the whole map, which has more gullies than the month has hours.
  sweep = "{"l".repeat(27)}j{"h".repeat(27)}j".repeat(10)
  terminal.add("{"kh".repeat(11)} {sweep}".bytes)
  wait_for(terminal, edit screen, " 0 h left")

  // So is brush, in the next month, and the sweep ends on the trail. Then that month is cut short.
  terminal.add("\rf{"kh".repeat(27)}b {sweep}{"l".repeat(12)}".bytes)
  wait_for(terminal, edit screen, "Repeating won't replace trail with brush.")
  terminal.add("\rqy".bytes)
  wait_for(terminal, edit screen, "No crew: ")
  wait_for(terminal, edit screen, "May isn't counted, since it wasn't over.")

  // Read to the end, since it can't end while the terminal's buffer is full.
  while tasks.limit_waits(10s, () => terminal.next()) is not none {}
  if not exec.wait_for_end(child) is :exited(0) { panic("it didn't end cleanly") }
}
