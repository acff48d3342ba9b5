// Passes keys to the app, and draws its screen in the middle of the terminal.
import extra/term_ui as ui
import extra/tui { Frame }
import ./app { App, Overlay, Screen }
import ./ink { page_columns, page_rows }
import ./seen { Seen }
import ./title_screen

const quit_question = "Walk out? This game will be lost. Press y to quit, or any other key to stay."

pub fn show(edit app: App) {
  ui.with_size((columns, rows) => {
    has_space = columns >= page_columns and rows >= page_rows
    pass_keys(edit app, has_space)
    if has_space { show_page(app) } else { ask_for_space(app.overlay) }
  })
}

fn pass_keys(edit app: App, has_space: Bool) {
  ui.intercept_keys(event => {
    :key(key, mods) = event else return false
    if not app.receive(key, mods, has_space) { return false }
    if app.has_quit { ui.quit() }
    true
  })
}

fn ask_for_space(overlay: Overlay?) {
  if overlay is some(:quit_question) {
    ui.text(quit_question)
  } else {
    ui.text("Enlarge the window to {page_columns} by {page_rows}, or press q to quit.")
  }
}

fn show_page(app: App) {
  ui.canvas((edit frame) => {
    page = page_for(app)
    frame.put_frame((frame.columns - page_columns) / 2, (frame.rows - page_rows) / 2, page)
  })
}

pub fn page_for(app: App) -> Frame {
  var page = Frame.new((page_columns, page_rows))
  draw(edit page, app.screen, app.overlay, app.game.seen())
  page
}

fn draw(edit page: Frame, screen: Screen, overlay: Overlay?, seen: Seen) {
  match overlay {
    none => draw_screen(edit page, screen, seen)
    some(:notebook(notebook)) => notebook.draw(edit page, seen)
    some(:rules) => {
      title_screen.draw(edit page)
      ink.put_keys(edit page, [("Enter", "go back"), ("q", "quit")])
    }
    some(:quit_question) => {
      draw_screen(edit page, screen, seen)
      put_question(edit page, quit_question)
    }
    some(:ending_question) => {
      draw_screen(edit page, screen, seen)
      offers = seen.offers_left.with_noun("offer", "offers")
      put_question(
        edit page,
        "You have {offers} left. Press y for the ending, or any other key to stay.",
      )
    }
  }
}

fn put_question(edit page: Frame, question: Str) {
  page.put(0, page_rows - 1, " {question}".pad_end(page_columns), ink.heading)
}

fn draw_screen(edit page: Frame, screen: Screen, seen: Seen) {
  match screen {
    :title => {
      title_screen.draw(edit page)
      ink.put_keys(edit page, [("Enter", "go in"), ("q", "quit")])
    }
    :dividing(draft) => draft.draw(edit page, seen)
    :choosing(choice) => choice.draw(edit page, seen)
    :watching(replay) => replay.draw(edit page, seen)
    :swapping(bargain) => bargain.draw(edit page, seen)
    :ending(finale) => finale.draw(edit page)
  }
}
