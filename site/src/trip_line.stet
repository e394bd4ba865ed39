// A family's trip, drawn as stops along a trail.
import locale
import ../../src/trip { Trip }
import ./parts

pub view TripLine(trip: Trip) {
  <ol class="trail">
    for i, stop in trip.stops key i {
      is_ruled_out = stop.left < trip.last_had
      <li class.faded={is_ruled_out}>
        <strong>{parts.place_text(stop.campground, stop.site)}</strong>
        <small>
          "{locale.date(stop.arrived, :month_and_day)} to {locale.date(stop.left, :month_and_day)}"
          if is_ruled_out { ", before it went missing" }
        </small>
      </li>
    }
  </ol>
}
