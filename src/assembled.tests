// Checks a printout, once it's been cut out and laid on the table, against its board.
import ./board { Board }
import ./paper { Paper, PrintedSpace, laid_out, spot }
import ./samples { Stamp, Strokes, board_with, generated_board }
import ./track { Direction }

fn expect_to_fit(shown: Board) {
  papers = laid_out(shown)
  expect_spaces(shown, papers)
  expect_labels(papers)
}

fn spaces_on(papers: [Paper]) -> List<PrintedSpace> {
  papers.flat_map(paper => paper.spaces).sorted_by(space => space.number)
}

// Each space is there once, whole, with its own words, and they make the shape that was drawn.
fn expect_spaces(shown: Board, papers: [Paper]) {
  spaces = spaces_on(papers)
  expect spaces.map(space => space.number) == List.filled_by(shown.game.spaces.size, at => at)
  start = shown.track.cells[0]
  for number, cell in shown.track.cells {
    expect spaces[number].outline.center() - spaces[0].outline.center()
      == spot(F64(cell.column - start.column), F64(cell.row - start.row)).scale(35.0)
    expect spaces[number].words == words_for(shown, number)
  }

  for paper in papers {
    for PrintedSpace { outline, .. } in paper.spaces {
      expect paper.area.has(outline.corner) and paper.area.has(outline.corner + outline.size)
    }
  }
}

fn words_for(shown: Board, number: Int) -> Text {
  finish = shown.game.spaces.size - 1
  stamp: Text = match shown.game.spaces[number].event {
    :nothing => if number == 0 { "START" } else if number == finish { "FINISH" } else { "" }
    :jump(0) => "Slide to Start"
    :jump(to) if to == finish => "Shortcut to Finish"
    :jump(to) => if to > number { "Shortcut to {to}" } else { "Slide to {to}" }
    :forward(steps) => "Go forward {steps}"
    :back(steps) => "Go back {steps}"
    :miss_turn => "Miss a turn"
    :roll_again => "Roll again"
  }

  "{stamp} {shown.game.spaces[number].note}".trim()
}

// Each sheet has its own number and place, and each edge names just the sheet that's beyond it.
fn expect_labels(papers: [Paper]) {
  for index, paper in papers {
    expect papers.count(other => other.area == paper.area) == 1
    expect paper.labels.any(((_, text)) => text.ends_with("Sheet {index + 1} of {papers.size}"))
    joins = paper.labels.filter(((_, text)) => text.starts_with("Join"))
    neighbors = Direction.all.filter_map(side => {
      step = spot(F64(side.columns), F64(side.rows)).times(paper.area.size)
      papers.find_where(other => other.area.corner == paper.area.corner + step)
    })

    expect joins.size == neighbors.size
    for other in neighbors {
      expect joins.any(
        ((at, text)) => papers[other].area.has(at) and text == "Join to sheet {other + 1}"
      )
    }
  }
}

test "the sheets make the board, whatever its shape and stamps" (
  strokes: Strokes,
  stamps: List<(u8, Stamp)>,
) {
  expect_to_fit(generated_board(strokes, stamps))
}

test "the sheets make the board when it just fits, or just doesn't" {
  (columns, rows) = (each(6, 7, 8, 14, 15), each(4, 5, 6, 11))
  var shown = board_with(columns * rows - 1, [(2, :miss_turn)], columns)
  for number in [0, 1, 2, columns * rows - 1] { shown.write_note(number, "Hop {number} times") }
  expect_to_fit(shown)
}
