// How late each detector's clicks are stamped, as people write it: A0=-200ps,B2=1.5ns.
import ./span { Span }
import ./wire { Detector, Side, detector_count }

pub const max_offset = 1_000_000

pub type Offset = Int where -max_offset <= it <= max_offset

// One station's, by detector.
pub type Offsets = [Offset; detector_count]

pub const no_offsets: Offsets = [0; detector_count]

table Name | side: Side | detector: Detector {
  a0       | :a         | 0
  a1       | :a         | 1
  a2       | :a         | 2
  a3       | :a         | 3
  b0       | :b         | 0
  b1       | :b         | 1
  b2       | :b         | 2
  b3       | :b         | 3
}

data Entry { name: Name, offset: Offset }

pub type OffsetList { entries: List<Entry> }

pub OffsetList is Shown {
  fn text(self) -> Text {
    @entries.map(entry => "{entry.name.text()}={Span { picos: entry.offset }}").join(",")
  }
}

pub OffsetList is FromText {
  misfit = "must be a list such as A0=-200ps,B2=1.5ns, of A0 to A3 or B0 to B3, from -1us to 1us"

  fn read(text: Str) -> OffsetList? {
    var entries = List<Entry>()
    for entry in text.split(',') { entries.push(try read_entry(entry)) }
    OffsetList { entries }
  }
}

fn Name.text(self) -> Text { @name.upper_ascii() }

fn read_entry(text: Str) -> Entry? {
  (word, time) = text.cut('=')
  name = try Name.all.first_where(each_name => each_name.text() == word)
  Entry { name, offset: try Offset.of((try Span.read(try time)).picos) }
}

pub fn OffsetList.joined(lists: [OffsetList]) -> OffsetList {
  OffsetList { entries: lists.flat_map(list => list.entries) }
}

pub fn OffsetList.has_repeat(self) -> Bool {
  Name.all.any(name => @entries.count(entry => entry.name == name) > 1)
}

// A detector that isn't named has an offset of zero.
pub fn OffsetList.at(self, side: Side) -> Offsets {
  var offsets = no_offsets
  for entry in @entries {
    if entry.name.side == side { offsets[entry.name.detector] = entry.offset }
  }

  offsets
}
