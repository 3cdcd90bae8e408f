// Finds the lines that are near a given one, without trying them all.
import ./clip { touches }
import ./geometry { Rect, Segment }

const group_size = 4

// The first level has a box around each line, and each later one has a box around each group of
// the level before. Lines that are drawn in a row lie close together, so they needn't be sorted.
pub type LineIndex { pub readonly lines: List<Segment>, levels: List<List<Rect>> }

pub fn LineIndex.new(take lines: List<Segment>) -> LineIndex {
  var levels = List<List<Rect>>(), boxes = lines.map(line => line.bounds())
  while boxes.size > group_size {
    groups = boxes.chunks(group_size).map(group => around(group))
    levels.push(replace(edit boxes, groups))
  }

  levels.push(boxes)
  LineIndex { lines, levels }
}

fn around(boxes: [Rect]) -> Rect {
  var all = boxes[0]
  for box in boxes { all = all.union(box) }
  all
}

// Returns, in order, the positions of the lines that cross `line` or come within `distance` of it.
pub fn LineIndex.meeting(self, line: Segment, distance: Int) -> List<Int> {
  var found = List<Int>()
  @search(@levels.size - 1, 0, line, distance, edit found)
  found
}

fn LineIndex.search(
  self,
  level: Int,
  group: Int,
  line: Segment,
  distance: Int,
  edit found: List<Int>,
) {
  boxes = @levels[level]
  for i in group * group_size..min((group + 1) * group_size, boxes.size) {
    if not touches(line, boxes[i].grown(distance)) { continue }
    if level > 0 {
      @search(level - 1, i, line, distance, edit found)
    } else if line.meets(@lines[i], distance) {
      found.push(i)
    }
  }
}

// The lines have to make one closed line. Returns the positions of those that come within
// `distance` of the one at `position`. Its two neighbors only count if one line doubles back along
// the other.
pub fn LineIndex.collisions(self, position: Int, distance: Int) -> List<Int> {
  line = @lines[position]
  @meeting(line, distance).filter(other => {
    if other == (position + 1) % @lines.size {
      doubles_back(line, @lines[other], distance)
    } else if position == (other + 1) % @lines.size {
      doubles_back(@lines[other], line, distance)
    } else {
      other != position
    }
  })
}

fn doubles_back(first: Segment, second: Segment, distance: Int) -> Bool {
  first.is_near(second.to, distance) or second.is_near(first.from, distance)
}
