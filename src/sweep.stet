// Goes through the pairs between lists of positions, nearest first, in memory that grows only with
// the lists. That lets pairs which are equally far apart be merged without being stored.
//
// It has two users. layer_distances.stet has many pairs of loops, so it takes several at a time.
// rim_distances.stet has sheets' rims, whose weights are fractions and whose direction can matter.

import ./float { Float, all_bits }

// A loop or a sheet's rim. Its position may have any number of bits.
pub data Mark<Weight: Owned> { position: Float, weight: Weight }

pub fn Mark.distance_to(self, other: Mark<Weight>) -> Float {
  @position.sub(other.position, all_bits).abs()
}

// Every pair of a mark from each list. The lists are in order of position.
pub data Pairing<Weight: Owned> { first: [Mark<Weight>], second: [Mark<Weight>] }

// Returns the marks that are behind a position, and the rest.
pub fn split_at<Weight: Owned>(
  marks: [Mark<Weight>],
  position: Float,
) -> ([Mark<Weight>], [Mark<Weight>]) {
  from marks

  behind = marks.partition_point(mark => mark.position.compare(position) < 0)
  (marks[..behind], marks[behind..])
}

pub type Side = behind | ahead

// The pairs that are left between one mark and those on one side of it, and their least distance.
data Cursor<Weight: Owned> {
  mark: Mark<Weight>,
  others: [Mark<Weight>],
  side: Side,
  distance: Float,
}

fn is_nearer<Weight: Owned>(a: Cursor<Weight>, b: Cursor<Weight>) -> Bool {
  // Equal distances are common, and `compare` would shift both mantissas to find that out.
  a.distance != b.distance and a.distance.compare(b.distance) < 0
}

pub type Sweep<Weight: Owned> { cursors: Heap<Cursor<Weight>> }

pub fn Sweep.new() -> Sweep<Weight> { Sweep { cursors: Heap() } }

// Adds a mark's pairs with others, which are in order and all on one side of it.
pub fn Sweep.add(edit self, take mark: Mark<Weight>, others: [Mark<Weight>], side: Side) {
  from others

  nearest = others.get(if side is :ahead { 0 } else { others.size - 1 }) else return
  distance = mark.distance_to(nearest)
  @cursors.push(Cursor { mark, others, side, distance }, is_nearer)
}

// How many sides of marks have pairs left.
pub fn Sweep.size(self) -> Size { @cursors.size }

// Returns the distance of the nearest pair that's left.
pub fn Sweep.nearest(self) -> read Float? { (try @cursors.peek()).distance }

// Removes the nearest pair, and the next ones of the same mark and side, up to `most` in all.
// Returns what `weigh` makes of that mark and the others.
pub fn Sweep.advance<Weight: Owned, T: Owned, E>(
  edit self,
  most: Size,
  weigh: fn(Mark<Weight>, [Mark<Weight>]) -> T fails E,
) -> T {
  Cursor { mark, others, side, .. } = @cursors.pop(is_nearer) else panic("a pair is left")
  (count, left) = (min(most, others.size), max(others.size - most, 0))
  (near, rest) = match side {
    :behind => (others[left..], others[..left])
    :ahead => (others[..count], others[count..])
  }

  weighed = weigh(mark, near)
  @add(mark, rest, side)
  weighed
}
