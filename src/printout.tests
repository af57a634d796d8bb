import ./samples { board_with }

test "the rule card has the board's own rules, and every special space" {
  var shown = board_with(47, [(3, :jump(47)), (9, :miss_turn), (20, :jump(0))])
  shown.set_rules(:four_sided, :exact_roll)
  shown.write_note(9, "Stuck in the swamp, up to your knees in mud and <frogs>")
  shown.write_note(10, "Sing!")
  card = rule_card(shown, Layout.of(shown)).into_text()
  expect card.contains("roll a 4-sided die and move") and card.contains("You need an exact roll.")
  expect card.contains("<b>3:</b> Shortcut to Finish.")
    and card.contains("<b>20:</b> Slide to Start.")
  expect card.contains(
    "Miss a turn. <i>Stuck in the swamp, up to your knees in mud and &lt;frogs&gt;</i>"
  )
  expect card.contains("<b>10:</b> <i>Sing!</i>") and card.count("<li><b>") == 4
  expect card.contains(words.length(Forecast.of(shown.game))) and card.contains("the 4 sheets")
}

test "the printout has the card and every sheet" {
  printout = Printout.of(board_with(47, []))
  expect printout.sheet_count == 4 and printout.html.count(`class="sheet"`) == 4
  expect printout.html.count(`class="card"`) == 1
}

test "a draft with a trap says so on its card" {
  var shown = board_with(9, [])
  shown.set_rules(:two_dice, :exact_roll)
  html = Printout.of(shown).html
  expect html.contains("been marked ready") and html.contains("may never end")
}
