// The colors that the octopus wears, and how few of them she can change at once.
import ./body { Patch, patch_count }
import ./color { Color }

pub const max_strokes = 2

// Each patch's color. A patch keeps it wherever it goes, until it's repainted.
pub type Skin = [Color; patch_count]

pub data Stroke { patch: Patch, color: Color }

// One turn's repainting.
pub type Strokes = List<Stroke> where it.size <= max_strokes

pub spec fn changed_count(before: Skin, after: Skin) -> Int {
  range_list(0, 6).count(patch => before[patch] != after[patch])
}

// If both strokes name one patch, the later one wins.
pub fn repainted(skin: Skin, strokes: Strokes) -> Skin {
  claim changed_count(skin, result) <= 2
  claim every patch in 0..patch_count {
    result[patch] == (strokes.last_where(stroke => stroke.patch == patch)?.color else skin[patch])
  }

  var painted = skin
  for stroke in strokes { painted[stroke.patch] = stroke.color }
  painted
}
