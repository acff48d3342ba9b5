// Types into the built program, PROGRAM, on a terminal of its own, and checks what it draws.
//
// It plays one whole game, going back once from each room but the hall, and then plays again with
// NO_COLOR set and Caps Lock on. The screens' details are tested in src/.
import exec
import net
import settings
import tasks
import extra/tui

// What each room of house 7 opens with, and the keys that lead from there to its swaps.
const rooms: [(Str, Str)] = [
  ("They pick in this order", "11223344\r   "),
  ("Bea divided this room", "1\r   "),
  ("They pick in this order", "11223344\r   "),
  ("Cal divided this room", "  4\r "),
  ("Dot divided this room", " 4\r  "),
  ("They pick in this order", "11223344\r   "),
]

// Plays the program's output on `screen`, which is a terminal emulator, until that shows `text`.
fn wait_for(terminal: net.Conn, edit screen: tui.Pane, text: Str) {
  while screen.is_updating() or not screen.frame(0).text().contains(text) {
    output = tasks.limit_waits(10s, () => terminal.next()) catch _ { none }
    _ = screen.push(output else panic("it didn't show {text}, but {screen.frame(0).text()}"))
  }
}

// Returns the characters of the pages that show owners and stickers.
fn play(no_color: Bool, caps_lock: Bool) -> List<Text> {
  program = settings.program("PROGRAM") else panic("PROGRAM isn't set")
  options = exec.Start {
    input: :terminal,
    output: :terminal,
    rows: 24,
    columns: 80,
    settings: [
      exec.EnvVar { name: "NO_COLOR", value: if no_color { "1" } else { "" } },
      exec.EnvVar { name: "TERM", value: "xterm-256color" },
    ],
    input_permit: exec.any_input(),
  }

  :started(child) = exec.start("{program} 7", options) else panic("it didn't start")
  terminal = Exec.stream(child, :input) else panic("it has no terminal")
  var screen = tui.Pane.new(80, 24, 0), pages = List<Text>()
  (m, n, q, u, y) = if caps_lock { ("M", "N", "Q", "U", "Y") } else { ("m", "n", "q", "u", "y") }
  wait_for(terminal, edit screen, "STICKERS")
  terminal.add("\r".bytes)
  for room, (opening, keys) in rooms {
    wait_for(terminal, edit screen, opening)
    if room > 0 {
      terminal.add(u.bytes)
      wait_for(terminal, edit screen, "time to haggle")
      terminal.add(m.bytes)
      wait_for(terminal, edit screen, "u back")
    }

    terminal.add(keys.bytes)
    wait_for(terminal, edit screen, "2 offers left")
    wait_for(terminal, edit screen, "m move on  n notebook  ? rules  q quit")
    pages.push(screen.frame(0).text())
    terminal.add("{n}\x1b[D".bytes)
    wait_for(terminal, edit screen, "D Dot.")
    pages.push(screen.frame(0).text().lines()[..8].join("\n"))
    terminal.add("{n}{m}".bytes)
  }

  wait_for(terminal, edit screen, "Press y for the ending")
  terminal.add("\x11".bytes)  // Ctrl-Q, which a terminal could keep for itself
  wait_for(terminal, edit screen, "m move on")
  terminal.add("{m}{y}".bytes)
  wait_for(terminal, edit screen, "Score 32")
  terminal.add("\t".bytes)
  wait_for(terminal, edit screen, "D Dot.")
  pages.push(screen.frame(0).text())
  terminal.add(q.bytes)

  // Read to the end, since it can't end while the terminal's buffer is full.
  while tasks.limit_waits(10s, () => terminal.next()) is not none {}
  if not exec.wait_for_end(child) is :exited(0) { panic("it didn't end cleanly") }
  pages
}

fn main() {
  usual = play(no_color: false, caps_lock: false)
  for at, page in play(no_color: true, caps_lock: true) {
    if page != usual[at] { panic("it showed {page} in place of {usual[at]}") }
  }
}
