// Why the ranking is an order, and why a tournament's root comes first in it.
part of ranking

// If b doesn't beat a, and c doesn't beat b, then c doesn't beat a.
pub proof fn ranks_in_line(a: Bid, b: Bid, c: Bid) {
  claim if not b.beats(a) and not c.beats(b) { not c.beats(a) }
}

spec fn is_laid_out(nodes: [Entry]) -> Bool {
  slots = nodes.size / 2
  nodes.size == 2 * slots
    and 0 < slots < late
    and every node in slots..nodes.size { is_entry_of(nodes[node], node - slots) }
}

spec fn is_entry_of(entry: Entry, slot: Int) -> Bool {
  entry == no_entry
    or (entry.lost < too_many_sectors and (entry.turn == slot or entry.turn == slot + late))
}

spec fn has_winner(nodes: [Entry], node: Int) -> Bool {
  0 < node
    and 2 * node + 1 < nodes.size
    and is_winner(nodes[node], nodes[2 * node], nodes[2 * node + 1])
}

spec fn is_winner(winner: Entry, a: Entry, b: Entry) -> Bool {
  (winner == a and not b.is_before(a)) or (winner == b and not a.is_before(b))
}

proof fn one_is_first(a: Entry, b: Entry) {
  about Entry.is_before
  claim not (a.is_before(b) and b.is_before(a))
}

// The order is transitive, which is what lets a winner stand for all that it has beaten.
proof fn entries_in_line(a: Entry, b: Entry, c: Entry) {
  claim if not b.is_before(a) and not c.is_before(b) { not c.is_before(a) }
}

// Nothing in a tournament comes before its root.
proof fn root_is_first(nodes: [Entry], node: Int) {
  require is_laid_out(nodes), every each in 1..nodes.size / 2 { has_winner(nodes, each) }
  require 1 <= node < nodes.size
  claim not nodes[node].is_before(nodes[1])
  decreases node

  if node > 1 {
    root_is_first(nodes, node / 2)

    // The parent doesn't come before the root, and this node doesn't come before its parent.
    entries_in_line(nodes[1], nodes[node / 2], nodes[node])
  }
}

// Every node has the entry of some slot.
proof fn comes_from_a_slot(nodes: [Entry], node: Int) {
  require is_laid_out(nodes), every each in 1..nodes.size / 2 { has_winner(nodes, each) }
  require 1 <= node < nodes.size
  claim any leaf in nodes.size / 2..nodes.size { nodes[leaf] == nodes[node] }
  decreases nodes.size - node

  if node < nodes.size / 2 {
    comes_from_a_slot(nodes, 2 * node)
    comes_from_a_slot(nodes, 2 * node + 1)
  }
}
