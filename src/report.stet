// The text that the commands print.
import ./merger { Merge }
import ./packer { Packing }
import ./shape { Kind, Shape, unit }

pub fn summary(packing: Packing, bad_count: Int, limit: Int, is_paged: Bool) -> Text {
  regained = packing.regained.map(count => "\ngood sectors regained: {count}") else ""
  padding = if is_paged { "\npadding bytes: {packing.padding}" } else { "" }
  """
    bad sectors: {bad_count}
    recognized: {census(packing.recognized)}
    merges: {packing.merges.size}{regained}
    packed: {census(packing.shapes.map(shape => shape.kind()))}
    table bytes: {packing.bytes.size} of {limit}{padding}
    good sectors lost: {packing.lost}

    """
}

// For example, "2 arcs, 1 patch, 0 streaks".
fn census(kinds: [Kind]) -> Text {
  Kind.all
    .map(kind => {
      count = kinds.count(each => each == kind)
      "{count} {if count == 1 { kind.name } else { plural(kind) }}"
    })
    .join(", ")
}

table plural(kind: Kind) -> Str {
  :arc    => "arcs"
  :patch  => "patches"
  :streak => "streaks"
}

pub fn explain(merge: Merge) -> Text {
  price = "lost {merge.lost}, saved {merge.saved} bytes"
  "merged {merge.replaced} into {describe(merge.hull.shape())}: {price}"
}

pub fn describe(shape: Shape) -> Text {
  tracks = "tracks {shape.track}-{shape.end() - 1}"
  sectors = "start {fraction(shape.origin)} width {shape.width}"
  match shape.kind() {
    :arc => "arc track {shape.track} {sectors}"
    :patch => "patch {tracks} {sectors}"
    :streak => "streak {tracks} {sectors} slope {fraction(shape.slope)}"
  }
}

// The division is exact, and a float prints with enough digits to read back the same.
fn fraction(units: Int) -> F64 { F64(units) / F64(unit) }
