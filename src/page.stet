// A dialog of text, with its keys underneath.
part of view

// What `ui.dialog` takes from each side of its size. The padding is only at the left and right.
const dialog_border = 1
const dialog_padding = 1

// The keys that a page offers, such as "q quit". A page that scrolls has to list them itself, since
// `ui.key_help` can't start with the scroll's own keys, and the library won't hand its list back.
type PageKeys { offered: List<Text> = [] }

// This is `ui.is_pressed`, for a key that the page lists.
fn PageKeys.is_pressed(edit self, key: tui.Key, help: Str) -> Bool {
  @offered.push("{tui.Keystroke { key }} {help}")
  ui.is_pressed(key, help: help)
}

// `text` only draws, since it's also run to measure the page. `handle_keys` is run once.
//
// If the page is too tall for the screen, its text scrolls and its keys stay in view. It can't
// always use a `scroll`, since that keeps a column for its bar even when the text fits.
fn page(
  edit app: App,
  name: Str,
  title: Str,
  width: ui.Length,
  text: fn(App),
  handle_keys: fn(edit App, edit PageKeys),
) {
  var keys = PageKeys {}
  room = room_in_dialog()
  if rows_needed(width, () => text(app)) <= room {
    return ui.dialog(name, title, width: width, () => {
      whole_page(() => text(app))
      handle_keys(edit app, edit keys)
    })
  }

  ui.dialog(name, title, width: width, height: :fill, () => {
    // The known fault in README.md goes if the keys are handled after this scroll, and not in it.
    ui.scroll("text", () => {
      ui.column(gap: 1, () => text(app))
      handle_keys(edit app, edit keys)
    })

    pinned_keys(keys.offered, max_rows: room / 2)
  })
}

fn whole_page(text: fn()) {
  ui.column(gap: 1, () => {
    text()
    ui.key_help()
  })
}

// Returns the rows that a whole page takes, up to the screen's height. The library tells a size
// only to something that it has laid out, so this lays out a copy of the page, which the dialog
// then covers. The copy needs no handlers, since any `ui.key_help` lists the open dialog's keys.
fn rows_needed(width: ui.Length, text: fn()) -> Int {
  var needed = 0
  ui.overlay(:center, width: width, () => ui.with_size(height: :fit, (_, rows) => {
    needed = rows
    ui.column(padding: (dialog_border + dialog_padding, 0), () => whole_page(text))
  }))

  needed
}

// Returns the most rows that a dialog can have inside its border. An overlay with no width finds
// the screen's height without covering anything.
fn room_in_dialog() -> Int {
  var room = 0
  ui.overlay(:center, width: :fixed(0), height: :fill, () => {
    ui.with_size((_, rows) => { room = max(rows - 2 * dialog_border, 0) })
  })

  room
}

// A row ends only between two keys. On a tiny screen, `max_rows` leaves some room for the text.
fn pinned_keys(keys: [Text], max_rows: Int) {
  ui.with_size(height: :at_most(max_rows), (columns, _) => {
    ui.label("")
    var row = "↑↓ scroll"
    for key in keys {
      if "{row}  {key}".char_count() <= columns {
        row.add("  {key}")
      } else {
        ui.label(replace(edit row, "{key}"), style: faint)
      }
    }

    ui.label(row, style: faint)
  })
}
