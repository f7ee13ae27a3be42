// The words that the CSV commands write again and again, ready for a vector to copy.
import ./mask { Lane, lanes }
import ./output { LabelSize, label_bytes }
import ./page { Rows }

// A label that isn't plain has a size of 0, and can't be stored directly.
pub type Label { bytes: [u8; label_bytes] = [0; label_bytes], size: LabelSize = 0 }

pub fn Label.new(word: Str) -> Label {
  if not output.is_plain(word) { return Label {} }

  var label = Label { size: u8(word.size) }
  label.bytes[..word.size].copy_from(word)
  label
}

pub inline fn Label.is_plain(self) -> Bool { @size > 0 }

pub inline fn Label.put(self, edit room: [u8], at: Int) -> Int {
  output.put_label(edit room, at, @bytes, @size)
}

// The ids of one batch, kept in the same way.
pub type Ids { bytes: [[u8; label_bytes]; lanes], sizes: [LabelSize; lanes] }

pub fn Ids.new() -> Ids { Ids { bytes: [[0; label_bytes]; lanes], sizes: [0; lanes] } }

pub simd fn Ids.read(edit self, rows: Rows) {
  places = rows.parsed.ids
  for lane in 0..rows.batch().size {
    (start, size) = (places.starts[lane], places.ends[lane] - places.starts[lane])
    text = rows.text[start..start + label_bytes]
    for k in 0..label_bytes { @bytes[lane][k] = text[k] }
    @sizes[lane] = if output.starts_with_simple(text, size) { u8(size) } else { 0 }
  }
}

pub inline fn Ids.is_plain(self, lane: Lane) -> Bool { @sizes[lane] > 0 }

pub inline fn Ids.put(self, edit room: [u8], lane: Lane) -> Int {
  output.put_label(edit room, 0, @bytes[lane], @sizes[lane])
}
