// The beach: a straight line of numbered, evenly spaced markers.
import json { Json }
import ./names

// A form shows the message that follows each `where`.
pub type Marker = Int where 0 <= it <= 9_999, "Enter a marker from 0 to 9999."
pub type Spacing = Int where 5 <= it <= 1_000, "Enter a distance from 5 to 1000 meters."

pub type Name = Text
  where not it.is_blank() and it.char_count() <= 30, "Enter a name of up to 30 characters."

pub const max_markers = 400
pub const max_landmarks = 12

// A marker that people know by a name, such as the station or a river's mouth.
pub data Landmark { key id: Int, marker: Marker, name: Name }

pub Landmark is Json

pub data Beach {
  name: Name,
  first_marker: Marker,
  last_marker: Marker,
  spacing: Spacing,  // in meters
  landmarks: List<Landmark> = [],
}

pub Beach is Json

pub fn Beach.has(self, marker: Int) -> Bool { @first_marker <= marker <= @last_marker }
pub fn Beach.marker_count(self) -> Int { @last_marker - @first_marker + 1 }

pub fn Beach.has_visible_names(self) -> Bool {
  names.is_visible(@name) and @landmarks.all(landmark => names.is_visible(landmark.name))
}

pub fn Beach.landmark_at(self, marker: Int) -> Text? {
  @landmarks.first_where(landmark => landmark.marker == marker)?.name
}

pub fn Beach.markers(self) -> List<Marker> {
  claim every marker: Marker { result.has(marker) == @has(marker) }
  claim result.size == max(@marker_count(), 0)
  claim every i in 0..result.size { result[i] == @first_marker + i }

  var markers = List<Marker>()
  for marker in @first_marker..=@last_marker { markers.push(marker) }
  markers
}
