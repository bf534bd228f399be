// Merges in rounds. Shapes lose their partners to other merges, so all are paired afresh whenever
// half have gone.
import ./goal { Goal }
import ./layout { Layout, record_bytes }
import ./merger { Merge, Merger, PartnerCount }
import ./platter { Platter }
import ./ranking
import ./shape { Compact }
import ./zones { Zoning }

pub data Outcome { shapes: List<Compact>, merges: List<Merge> }

// `room` is the number of bytes for records, which has to be enough for one that covers all the
// shapes. `zoning` only affects the speed.
pub fn merge_to_fit(
  take shapes: List<Compact>,
  platter: Platter,
  room: Int,
  partners: PartnerCount,
  zoning: Zoning = Zoning {},
) -> Outcome {
  claim record_bytes(result.shapes) <= room

  if shapes.sum(each => each.shape().bytes()) <= room { return Outcome { shapes, merges: [] } }

  var layout = Layout(shapes, platter), merges = List<Merge>()
  while layout.bytes > room {
    goal = Goal { room, count: layout.count / 2 }
    left = merge_round(layout, goal, partners, zoning, edit merges)
    if left.size > goal.count { return Outcome { shapes: left, merges } }

    // Even if they fit now, this orders any records that start in the same place.
    layout = Layout(left, platter)
  }

  Outcome { shapes: layout.shapes(), merges }
}

fn merge_round(
  take layout: Layout,
  goal: Goal,
  partners: PartnerCount,
  zoning: Zoning,
  edit merges: List<Merge>,
) -> List<Compact> {
  claim goal.is_met_by(result)

  var owners = merger.pair_all(layout, partners)
  borders = zones.borders(layout, owners, zoning)
  if borders.size > 2 {
    if zones.merge(layout, owners, borders, goal, partners) is some((shapes, made)) {
      merges.extend(made)
      return shapes
    }

    owners = merger.pair_all(layout, partners)
  }

  first_in_turn = ranking.first_in_turn(owners.size)
  var whole = Merger(layout, owners, partners, first_in_turn)
  while not goal.is_met(whole.layout) {
    move = whole.merge_cheapest() else panic("there's room for the smallest table")
    merges.push(move.merge)
  }

  whole.layout.shapes()
}
