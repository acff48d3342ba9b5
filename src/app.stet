// The state of the interface, and what each key does to it.
import extra/tui { Key }

pub type App { pub readonly has_quit: Bool = false }

pub fn App.new() -> App { App {} }

pub fn App.press(edit self, key: Key) {
  if key is :char('q') { @has_quit = true }
}
