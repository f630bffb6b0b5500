// Chooses what the screen shows, and where each key goes.
import extra/term_ui as ui
import extra/tui { Key }
import ./app { App }
import ./screen/bench
import ./screen/look { screen_columns, screen_rows }
import ./screen/rules

// This runs again after every key or timer, so the state changes only inside a handler.
pub fn show(edit app: App) {
  ui.intercept_keys(event => {
    :key(key, :plain) = event else return false
    press(edit app, key)
    true
  })

  ui.with_size((columns, rows) => {
    if columns < screen_columns or rows < screen_rows {
      return ui.text(
        "Please enlarge the terminal to {screen_columns} by {screen_rows}, or press q to quit."
      )
    }

    ui.column(height: :fill, padding: ((columns - screen_columns) / 2, 0), () => {
      if app.is_showing_rules { rules.show() } else { bench.show(app) }
    })
  })
}

fn press(edit app: App, key: Key) {
  match key {
    _ if app.is_showing_rules => app.is_showing_rules = false
    :char('?') => app.is_showing_rules = true
    :char('q') => ui.quit()
    else => bench.press(edit app, key)
  }
}
