// Histories of downhill moves: an empty one, a single move, and one after another.
part of ground

proof fn is_shown_by(history: History, start: [Layers], end: [Layers]) {
  require lead_downhill(history.moves, start, end)
  claim can_slide_into(start, end)
}

proof fn no_moves(start: [Layers], end: [Layers]) {
  about can_slide_into(start, end)
  claim if start == end { can_slide_into(start, end) }

  if start == end { is_shown_by(History { moves: [] }, start, end) }
}

proof fn one_move(move: Move, after: [Layers]) {
  require move.leads_to(after), move.is_downhill()
  claim can_slide_into(move.before, after)

  is_shown_by(History { moves: [move] }, move.before, after)
}

proof fn moves_join(
  first: [Move],
  second: [Move],
  start: [Layers],
  middle: [Layers],
  end: [Layers],
) {
  require lead_downhill(first, start, middle), lead_downhill(second, middle, end)
  claim lead_downhill(first + second, start, end)

  if second.last() is some(last) {
    moves_join(first, second[..second.size - 1], start, middle, last.before)
  }
}

proof fn histories_join(start: [Layers], middle: [Layers], end: [Layers]) {
  about can_slide_into(start, middle), can_slide_into(middle, end)
  claim if can_slide_into(start, middle) and can_slide_into(middle, end) {
    can_slide_into(start, end)
  }

  prove every first: History {
    every second: History {
      if lead_downhill(first.moves, start, middle) and lead_downhill(second.moves, middle, end) {
        can_slide_into(start, end)
      }
    }
  } by {
    moves_join(first.moves, second.moves, start, middle, end)

    // The history from start to end is the one followed by the other.
    is_shown_by(History { moves: first.moves + second.moves }, start, end)
  }
}
