// Places, and the road times that dispatchers state between them.
import server/store

// A place has one spelling, so that "Reno" and "reno" can't become two places.
pub type Place = Text where is_place_name(it), "must be 1 to 64 of a-z, 0-9 and -"

fn is_place_name(name: Str) -> Bool {
  1 <= name.size <= 64 and name.bytes.all(byte => byte is 'a'..='z' | '0'..='9' | '-')
}

pub type Miles = Int where 0 <= it <= 10_000
pub type RoadMinutes = Int where 0 <= it <= 14_400

// The minutes are driving alone, without rests.
pub data Road { miles: Miles, minutes: RoadMinutes }

// By where a road starts and where it ends. The way back is a road of its own.
pub type Roads = store.Table<(Place, Place), Road>
