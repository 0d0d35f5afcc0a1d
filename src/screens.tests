// Reads what's on a screen, for the tests of the interface.
import extra/tui { Style }
import ./grid { Spot }

// Says whether the screen has these whole words in a row, however they're spaced.
pub fn shows(screen: Str, words: Str) -> Bool {
  " {screen.words().list().join(" ")} ".contains(" {words} ")
}

pub fn mark_at(screen: Str, spot: Spot) -> Text {
  marks = screen.lines()[grid.row(spot) + 1].pad_end(80).char_list()
  "{marks[grid.column(spot) * 2]}{marks[grid.column(spot) * 2 + 1]}"
}

pub fn marked_with(screen: Str, sign: Str) -> List<Spot> {
  grid.spots.filter(spot => mark_at(screen, spot).contains(sign))
}

// The styles of all the text that has this mark in it.
pub fn styles_of(frame: tui.Frame, mark: Str) -> List<Style> {
  var styles = List<Style>()
  for line in frame.runs() {
    for run in line.filter(each => each.text.contains(mark)) { styles.push_unique(run.style) }
  }

  styles
}
