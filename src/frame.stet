// Where one record's fields are. A record is in sections: the first begins with it, and another
// begins at the end of each varying field. A layout knows a place by its section, and a frame knows
// where the sections of one record begin.

import ./capture { Window }

// `at` counts from the start of the section.
pub data Place { section: u32 = 0, at: u16 }

pub Place is Ordered

pub data Extent { start: Place, end: Place }

// Returns none if the extent has a varying field.
pub fn Extent.fixed_size(self) -> Size? {
  if @start.section == @end.section { Int(@end.at - @start.at) } else { none }
}

// `ends` has the end of each varying field, as far as their sizes are known.
pub data Frame { window: Window, ends: List<u16> = [] }

// How far into the window a place is, or none if that's unknown.
pub spec fn Frame.offset_of(self, place: Place) -> Int? {
  if place.section == 0 { place.at } else { (try @ends.get(place.section - 1)) + place.at }
}

// The same for an extent, with its size.
pub spec fn Frame.span_of(self, extent: Extent) -> (Int, Int)? {
  at = try @offset_of(extent.start)
  (at, (try @offset_of(extent.end)) - at)
}

// Whether this could be what's left of the other frame, whatever that has for the missing bytes and
// the unknown sizes.
pub spec fn Frame.is_remnant_of(self, whole: Frame) -> Bool {
  @window.is_remnant_of(whole.window) and @ends.is_prefix_of(whole.ends)
}

// Returns none if the place is unknown, which it can only be in a partial record.
pub inline fn Frame.locate(self, place: Place) -> Size? {
  require place.section == 0 or place.section <= @ends.size or not @window.is_complete()
  claim result == @offset_of(place)

  if place.section == 0 { return Int(place.at) }
  Int(try @ends.get(place.section - 1)) + Int(place.at)
}

// Returns where the extent begins and its size, or none if those are unknown.
pub inline fn Frame.locate_extent(self, extent: Extent) -> (Size, Size)? {
  claim result == @span_of(extent)

  at = try @locate(extent.start)
  (at, (try @locate(extent.end)) - at)
}

// Returns none if the extent is unknown, or any of its bytes is missing.
pub inline fn Frame.read(self, extent: Extent) -> [u8]? {
  (at, size) = try @locate_extent(extent)
  if size == 0 { return [] }
  @window.read(at, size)
}
