// Reads what's on a screen, for the tests of the interface.
import extra/tui { Style }
import ./grid { Spot }

fn single_spaced(text: Str) -> Text { text.words().list().join(" ") }

// Says whether the screen has these whole words in a row, however they're spaced.
pub fn shows(screen: Str, words: Str) -> Bool { " {single_spaced(screen)} ".contains(" {words} ") }

pub fn mark_at(screen: Str, spot: Spot) -> Text {
  marks = screen.lines()[grid.row(spot) + 1].pad_end(80).char_list()
  "{marks[grid.column(spot) * 2]}{marks[grid.column(spot) * 2 + 1]}"
}

pub fn marked_with(screen: Str, sign: Str) -> List<Spot> {
  grid.spots.filter(spot => mark_at(screen, spot).contains(sign))
}

// The styles of all the text that has this mark in it.
pub fn styles_of(frame: tui.Frame, mark: Str) -> List<Style> {
  var styles = List<Style>()
  for line in frame.runs() {
    for run in line.filter(each => each.text.contains(mark)) { styles.push_unique(run.style) }
  }

  styles
}

// What a row of the screen says from a column on, with single spaces between its words.
fn words_from(row: Str, column: Size) -> Text {
  marks = row.pad_end(80).char_list()
  single_spaced(marks[column..].map(mark => "{mark}").join(""))
}

// The legend's heading and then its entries, without their samples.
pub fn legend(screen: Str) -> List<Text> {
  rows = screen.lines()
  sidebar = grid.columns * 2 + 1
  entries = rows[16..21].map(row => words_from(row, sidebar + 2))
  [words_from(rows[15], sidebar)] + entries.filter(entry => not entry.is_empty())
}
