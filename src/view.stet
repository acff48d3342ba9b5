// Passes keys to the app, and draws its screen in the middle of the terminal.
import extra/term_ui as ui
import extra/tui { Frame }
import ./app { App }
import ./ink { page_columns, page_rows }
import ./title_screen

pub fn show(edit app: App) {
  ui.intercept_keys(event => {
    // Ctrl-C, Ctrl-L and Ctrl-Z are left to the library.
    :key(key, :plain) = event else return false
    app.press(key)
    if app.has_quit { ui.quit() }
    true
  })

  ui.canvas((edit frame) => {
    if frame.columns < page_columns or frame.rows < page_rows {
      frame.put(0, 0, "Enlarge the window", ink.bold)
      frame.put(0, 1, "to {page_columns} by {page_rows}.", ink.bold)
      return
    }

    var page = Frame.new((page_columns, page_rows))
    draw(edit page, app)
    frame.put_frame((frame.columns - page_columns) / 2, (frame.rows - page_rows) / 2, page)
  })
}

fn draw(edit page: Frame, app: App) {
  if app.overlay is some(:notebook(notebook)) { return notebook.draw(edit page, app.game) }
  match app.screen {
    :title => title_screen.draw(edit page)
    :dividing(draft) => draft.draw(edit page, app.game)
    :picking(picking) => picking.draw(edit page)
    :swapping(bargain) => bargain.draw(edit page, app.game)
    :ending(finale) => finale.draw(edit page, app.house_number)
  }
}
