import ./helpers { arc }
import ./platter { Platter }

// Whether it accepts a merge of two arcs, made by a slot that may have had the wrong candidates.
fn accepts(is_suspect: Bool, is_tied: Bool) -> Bool {
  platter = Platter { tracks: 9, sectors: 100 }
  layout = Layout([arc(0, 0, 1).compact(), arc(0, 2, 1).compact()], platter)
  goal = Goal { room: 7, count: 0 }
  var referee = Referee(layout, [0, 2], goal, 1)
  if is_suspect { referee.leave_out([], [0]) }

  merge = Merge { hull: arc(0, 0, 3).compact(), lost: 1, saved: 7, replaced: 2 }
  logged = LoggedMove { move: Move { merge, slot: 0, partner: 1, is_tied }, doubted: none }
  referee.replay([Journal { zone: 0, moves: [logged], slots: [0, 1] }])
  referee.verdict(goal) is not none
}

test accepts {
  false, false => true
  false, true  => true
  true, false  => true
  true, true   => false
}
