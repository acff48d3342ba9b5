// stickers [HOUSE]
//
// Plays Stickers on the Furniture on the terminal.
import cli
import io
import screen_io { ScreenIo }
import terminal
import extra/term_ui as ui
import ./app { App }
import ./secrecy  // Nothing calls it. It's imported so that its claims are proved with the program.
import ./view

// Divide the family house among four siblings, and learn what they treasure.
data Options {
  house: u32?,  // play the deal with this number, instead of a random one
}

Options is cli.Cli { house as "HOUSE" }

// How long the program has to finish after a signal such as SIGTERM.
const time_to_stop = 5s

// Takes over the terminal, runs the view until it ends, and then puts the terminal back.
fn run_on_screen(edit app: App) -> ui.Ending {
  (ending, received) = terminal.full_screen(time_to_stop, screen => with ScreenIo = screen.io() {
    options = ui.Options { uses_mouse: false, uses_alt: false }
    ui.run(edit app, options, (edit draft, edit provider) => with ui.View = edit provider {
      view.show(edit draft)
    })
  })

  // If a signal stopped the program, it exits by that signal once main has returned.
  if received is some(signal) { Signals.exit_with_signal(signal) }
  ending
}

fn main() -> u8 {
  options = cli.read<Options>("stickers") catch e { return cli.report(e) }
  var app = App.new(options.house else u32(Random.below(100_000)))
  ending = run_on_screen(edit app) catch e {
    return io.report(1, "stickers: can't use the terminal: {e}")
  }

  match ending {
    :quit => 0
    :interrupted => 130  // as a shell reports Ctrl-C
  }
}
