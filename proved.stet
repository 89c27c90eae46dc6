// This file is only here for its proofs. It has no "pub module" line, so the package's users can't
// import it.

import ./parts/playlist { HeadlineId, Piece, Playlist, Priority }
import ./parts/wording { Wording }

pub type Step =
  | submit(Wording, Priority)
  | correct(HeadlineId, Wording)
  | withdraw(HeadlineId)
  | play

// Follows one showing from its start, through any edits, and returns its characters and the mark
// that ended it, if the steps got that far.
pub fn follow_showing(edit list: Playlist, steps: [Step]) -> (List<Char>, Piece?) {
  require list.on_air() is none
  spec whole = (old list).head_wording()

  // Whatever the newsroom does, a reader gets the start of one wording, and nothing else.
  claim result.0.size <= whole.size and result.0 == whole[..result.0.size]

  // An end mark follows only all of it, and a break mark only a whole word.
  claim if result.1 is some(:end_mark) { result.0 == whole }
  claim if result.1 is some(:break_mark) { result.0.last() == ' ' }

  :character(first) = list.next_piece() else return ([], none)
  var read_so_far: List<Char> = [first]
  for step in steps {
    invariant list.is_showing(whole, read_so_far.size) and read_so_far == whole[..read_so_far.size]

    match step {
      :submit(words, priority) => _ = list.submit(words, priority)
      :correct(id, words) => list.correct(id, words) catch _ {}
      :withdraw(id) => list.withdraw(id) catch _ {}
      :play => {
        piece = list.next_piece()
        :character(character) = piece else return (read_so_far, piece)
        read_so_far.push(character)
      }
    }
  }

  (read_so_far, none)
}
