// A dialog of text, with its keys underneath.
part of view

// If it's too tall for the screen, its text scrolls and `keys` stay in view. It can't always use a
// `scroll`, since that keeps a column for its bar even when the text fits.
fn page(name: Str, title: Str, width: ui.Length, keys: [Str], children: fn()) {
  (needed, room) = measure_page(width, children)
  if needed <= room {
    return ui.dialog(name, title, width: width, () => whole_page(children))
  }

  ui.dialog(name, title, width: width, height: :fill, () => {
    ui.scroll("text", () => ui.column(gap: 1, children))
    pinned_keys(keys, max_rows: room / 2)
  })
}

fn whole_page(children: fn()) {
  ui.column(gap: 1, () => {
    children()
    ui.key_help()
  })
}

// Returns the rows that a whole page takes, up to the screen's height, and the rows that a dialog
// can have inside its border. It lays out a copy of the page, which the dialog then covers.
fn measure_page(width: ui.Length, children: fn()) -> (Int, Int) {
  var needed = 0, room = 0
  ui.overlay(:center, width: width, () => ui.with_size(height: :fit, (_, rows) => {
    needed = rows
    ui.column(padding: (2, 0), () => whole_page(children))
  }))

  ui.overlay(:center, width: :fixed(0), height: :fill, () => {
    ui.with_size((_, rows) => { room = max(rows - 2, 0) })
  })

  (needed, room)
}

// A row ends only between two keys. On a tiny screen, `max_rows` leaves some room for the text.
fn pinned_keys(keys: [Str], max_rows: Int) {
  ui.with_size(height: :at_most(max_rows), (columns, _) => {
    ui.label("")
    var row = "↑↓ scroll"
    for key in keys {
      if "{row}  {key}".char_count() <= columns {
        row.add("  {key}")
      } else {
        ui.label(replace(edit row, "{key}"), style: faint)
      }
    }

    ui.label(row, style: faint)
  })
}
