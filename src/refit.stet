// Refits a merged table to the bad sectors, to give good ones back.
import parallel
import ./changes { Change, Stage, Worth }
import ./draft { Draft, Id }
import ./duty { RunIndex }
import ./layout { Layout }
import ./platter { Platter }
import ./runs { Run }
import ./shape { Shape }

pub data Refitted { shapes: List<Shape>, regained: Int }

// The shapes have to cover `bad`, which has to be in order, and fit in `room` bytes.
pub fn improve(shapes: [Shape], bad: [Run], platter: Platter, room: Int) -> Refitted {
  run_index = RunIndex(bad, platter)
  draft = Draft(Layout(shapes.map(shape => shape.compact()), platter))
  var settler = Settler { draft, room, plans: List.filled(shapes.size, none) }
  for stage in Stage.all {
    while settler.sweep(stage, run_index) {}
  }

  Refitted { shapes: settler.draft.shapes(), regained: settler.regained }
}

// `plans` has each record's changes, or none if they have to be worked out again.
type Settler { draft: Draft, room: Int, plans: List<List<Change>?>, regained: Int = 0 }

data Offer { id: Id, worth: Worth }

fn Offer.beats(self, other: Offer) -> Bool {
  @worth.beats(other.worth) or (@id < other.id and not other.worth.beats(@worth))
}

// Makes changes, best first and up to this stage. Returns false if no record had one.
fn Settler.sweep(edit self, stage: Stage, run_index: RunIndex) -> Bool {
  stale = @draft.ids().filter(id => @plans[id] is none)
  fresh = parallel.map(stale, id => changes.for_record(id, @draft, run_index))
  for index, plan in take fresh { @plans[stale[index]] = plan }

  var offers = Heap<Offer>()
  for id in @draft.ids() { @offer(id, stage, run_index, edit offers) }
  if offers.is_empty() { return false }

  while offers.pop(Offer.beats) is some(offer) {
    change = @best_change(offer.id, stage, run_index) else continue

    // A part that's outside its record may be on sectors that another has given up since.
    if changes.worth_of(offer.id, change.parts, @draft) != change.worth { @plans[offer.id] = none }

    if @plans[offer.id] is none or offer.worth.beats(change.worth) {
      @offer(offer.id, stage, run_index, edit offers)
    } else {
      for id in @make(offer.id, change) { @offer(id, stage, run_index, edit offers) }
    }
  }

  true
}

fn Settler.offer(edit self, id: Id, stage: Stage, run_index: RunIndex, edit offers: Heap<Offer>) {
  change = @best_change(id, stage, run_index) else return
  offers.push(Offer { id, worth: change.worth }, Offer.beats)
}

fn Settler.best_change(edit self, id: Id, stage: Stage, run_index: RunIndex) -> Change? {
  if @plans[id] is none { @plans[id] = changes.for_record(id, @draft, run_index) }
  plan = @plans[id] else panic("it was just worked out")
  plan.first_where(change => {
    Int(change.worth.stage()) <= Int(stage) and @draft.bytes + change.worth.spent <= @room
  })
}

// Returns the ids of the new records.
fn Settler.make(edit self, id: Id, change: Change) -> List<Id> {
  for shape in change.parts + [@draft.shape(id)] {
    for other in @draft.near(shape) { @plans[other] = none }
  }

  @regained += change.worth.regained
  @plans.grow_by(change.parts.size, none)
  @draft.replace(id, change.parts)
}
