// The words that the CSV commands write again and again, ready for a vector to copy.
import ./mask { Lane, lanes }
import ./output { LabelSize, label_bytes }
import ./page { Places, Rows }

// A label that isn't plain has a size of 0.
type Place { start: Size, size: LabelSize }

// Numbered labels, such as the names of the rules.
pub type Labels { text: List<u8>, places: List<Place> }

pub fn Labels.new(words: [Str]) -> Labels {
  var text = List<u8>(), places = List<Place>()
  for word in words {
    places.push(Place { start: text.size, size: if output.is_plain(word) { word.size } else { 0 } })
    text.extend(word)
  }

  text.grow_by(label_bytes, 0)
  Labels { text, places }
}

pub inline fn Labels.is_plain(self, number: Size) -> Bool { @places[number].size > 0 }

pub inline fn Labels.put(self, edit room: [u8], at: Int, number: Size) -> Int {
  output.put_label(edit room, at, @text, @places[number].start, @places[number].size)
}

// The ids of one batch, which stay where they were read.
pub type Ids { text: [u8], places: read Places, sizes: [LabelSize; lanes] }

pub inline fn Ids.of(rows: Rows) -> Ids {
  var sizes: [LabelSize; lanes] = [0; lanes]
  text = rows.text
  places = rows.parsed.ids
  for lane in 0..rows.batch().size {
    (start, size) = (places.starts[lane], places.ends[lane] - places.starts[lane])
    if output.starts_with_simple(text[start..start + label_bytes], size) { sizes[lane] = size }
  }

  Ids { text, places: rows.parsed.ids, sizes }
}

pub inline fn Ids.is_plain(self, lane: Lane) -> Bool { @sizes[lane] > 0 }

pub inline fn Ids.put(self, edit room: [u8], lane: Lane) -> Int {
  output.put_label(edit room, 0, @text, @places.starts[lane], @sizes[lane])
}
