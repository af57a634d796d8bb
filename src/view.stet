// What the screen shows.
import unicode
import extra/term_ui as ui
import extra/tui { Style }
import ./controls { Command, Editor, Mode }
import ./deck_view
import ./game { max_card_characters }
import ./input
import ./picture { Focus }
import ./report
import ./sidebar

const bold = Style { bold: true }

// The paper begins beside the margin, and under the title.
const paper_corner = (1, 1)

// This runs again after every key, so the state changes only inside a handler.
pub fn show(edit editor: Editor) {
  var paper_size: (Size, Size) = (0, 0)
  title_line(editor)
  ui.row(height: :fill, gap: 1, () => {
    // The gap after this is a margin, so that the mouse can be dragged off the paper's left edge.
    ui.label("", width: :fixed(0))
    ui.with_size((columns, rows) => {
      paper_size = (columns, rows)
      paper(editor, paper_size)
    })

    ui.column(width: :fixed(22), () => sidebar.show(editor.app, editor.shows_deck()))
  })

  input.listen(edit editor, paper_corner, paper_size)
  status_lines(editor)
  match editor.mode {
    :writing_note => {
      question = note_question(editor)
      if ask(edit editor, question) { editor.write() }
    }
    :naming => if ask(edit editor, "What's the board called?") { editor.app.rename(editor.typed) }
    :help => page(edit editor.mode, "Keys", () => keys())
    :report =>
      page(edit editor.mode, "How long will it take?", () => report.show(editor.app.forecast.value))
    :selecting | :drawing | :dragging(_) | :choosing_forward | :choosing_back => {}
  }
}

fn title_line(editor: Editor) {
  shown = editor.app.board
  ui.row(gap: 1, () => {
    if shown.is_ready {
      ui.label(" READY ", style: Style { color: :green, reverse: true }, width: :fixed(7))
    } else {
      ui.label(" DRAFT ", style: Style { reverse: true }, width: :fixed(7))
    }

    ui.label(shown.title, style: bold, width: :fill)
    ui.label("{shown.game.dice.title} (o), {shown.game.ending.title} (e)")
  })
}

fn paper(editor: Editor, size: (Size, Size)) {
  if editor.shows_deck() {
    return ui.canvas((edit frame) => deck_view.draw(edit frame, editor.app))
  }

  dragged_from: Int? = if editor.mode is :dragging(:jump(from, _)) { from } else { none }
  focus = Focus { selected: editor.app.selected, dragged_from, shows_heat: editor.shows_heat }
  camera = editor.camera_for(size, 0)
  ui.canvas(
    (edit frame) => picture.draw(
      edit frame,
      editor.app.board.value,
      editor.app.forecast.value,
      camera,
      focus,
    )
  )
}

fn hint(editor: Editor) -> Str {
  match editor.mode {
    :selecting if editor.is_in_deck =>
      "a add  x remove  s go to  m miss  r again  f forward  b back  w write  c clear"
    :selecting => "s shortcut or slide  m miss  r roll again  f forward  b back  w write  c clear"
    :drawing => "Draw with the arrows. Go back to rub out. Press Enter when the track is done."
    :dragging(:jump(_, :keys)) => "Move to where it should end, and press Enter. Esc cancels."
    :dragging(:card_space(_, :keys)) =>
      "Move to the space that the card goes to, and press Enter. Esc cancels."
    :dragging(_) => "Drag, and let go where it should end."
    :choosing_forward => "Go forward how many spaces? Press 1 to 9. Esc cancels."
    :choosing_back => "Go back how many spaces? Press 1 to 9. Esc cancels."
    :writing_note | :naming => "Enter keeps it. Esc cancels."
    :help | :report => "The arrows scroll. Esc goes back."
  }
}

fn status_lines(editor: Editor) {
  is_selecting = editor.mode is :selecting
  ui.label(hint(editor), style: Style { color: :cyan, bold: not is_selecting })

  message = editor.app.message
  if not message.text.is_empty() {
    ui.text(message.in_full(), style: Style {
      color: if message.is_problem { :red } else { :green },
      bold: true,
    })
  } else if is_selecting and editor.is_in_deck {
    ui.label(
      "Arrows choose  Esc goes back  u undo  l how long  y ready  p print  ? keys",
      style: Style { color: :cyan },
    )
  } else if is_selecting {
    ui.label(
      "d draw  i insert  u undo  h heat  l how long  y ready  p print  ? keys  q quit",
      style: Style { color: :cyan },
    )
  } else {
    ui.label("")
  }
}

fn note_question(editor: Editor) -> Text {
  if not editor.is_in_deck { return "What happens on this space?" }
  "What does this card say? ({unicode.grapheme_count(editor.typed.trim())} of {max_card_characters})"
}

// Edits `editor.typed`, and returns true when it's accepted.
fn ask(edit editor: Editor, question: Str) -> Bool {
  var is_accepted = false
  ui.dialog("ask", question, () => {
    is_accepted = ui.text_input("answer", edit editor.typed)
    if is_accepted or ui.is_pressed(:escape) { editor.mode = :selecting }
  })

  is_accepted
}

// A dialog that's only for reading.
fn page(edit mode: Mode, title: Str, content: fn()) {
  ui.dialog("page", title, width: :fixed(76), height: :at_most(20), () => {
    ui.scroll("content", () => content())
    if ui.is_pressed(:escape) or ui.is_pressed(:enter) or ui.is_pressed(:char('q')) {
      mode = :selecting
    }
  })
}

fn keys() {
  ui.text("The arrows, Home and End choose a space, and so does a click.")
  ui.text("Drag from Finish to draw, or from a space to make a shortcut or slide.")
  ui.text("In the deck, x, s, f, b, m, r, c and w change the chosen card.")
  ui.label("")
  ui.row(
    () => for half in Command.all.chunks(Command.all.size.ceil_div(2)) {
      ui.column(
        width: :fill,
        () => for command in half { ui.label(" {command.key}  {command.help}") },
      )
    }
  )
}
