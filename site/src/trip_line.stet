// A family's trip, drawn as stops along a trail.
import locale
import ../../share/places { place_text }
import ../../src/trip { Trip }

pub view TripLine(trip: Trip) {
  <ol class="trail">
    for i, stop in trip.stops key i {
      is_ruled_out = stop.left < trip.last_had
      <li class.faded={is_ruled_out}>
        <strong>{place_text(stop.campground, stop.site)}</strong>
        <small>
          if stop.arrived.year == trip.last_had.year and stop.left.year == trip.last_had.year {
            "{locale.date(stop.arrived, :month_and_day)} to {locale.date(stop.left, :month_and_day)}"
          } else {
            "{locale.date(stop.arrived)} to {locale.date(stop.left)}"
          }
          if is_ruled_out { ", before it went missing" }
        </small>
      </li>
    }
  </ol>
}
