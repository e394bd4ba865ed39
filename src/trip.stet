// A loss as it's shown, with its stays in order and its campgrounds named.
import time
import ../share/kinds { Kind }
import ./access
import ./report { Loss }
import ./state { State }

pub data Stop { campground: Text, site: Text, arrived: time.Date, left: time.Date }
pub data Trip { kind: Kind, title: Text, last_had: time.Date, stops: List<Stop> }

pub fn of(db: State, loss: Loss) -> Trip {
  stops = loss.stays.sorted_by(stay => (stay.arrived, stay.left)).map(stay => Stop {
    campground: access.known_campground(db, stay.campground_id).name,
    site: stay.site,
    arrived: stay.arrived,
    left: stay.left,
  })

  Trip { kind: loss.kind, title: loss.title, last_had: loss.last_had, stops }
}
