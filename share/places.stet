// Names a spot in a campground, as in "Pine Flat, site 14" or "Pine Flat, Showers".
pub fn place_text(campground: Str, place: Str) -> Text {
  if place.is_blank() { return campground }
  if place.to_int() is none { "{campground}, {place}" } else { "{campground}, site {place}" }
}
