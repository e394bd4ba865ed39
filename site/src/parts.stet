// Small pieces that several screens draw.
import icons { Icon }
import locale
import time
import ../../share/kinds { Kind }
import ../../src/approval { Deadline }
import ../../src/shipment { Parcel }

pub table kind_icon(kind: Kind) -> icons.Drawing {
  :clothing    => icons.shirt
  :footwear    => icons.footprints
  :toy         => icons.toy_brick
  :electronics => icons.smartphone
  :keys        => icons.key_round
  :wallet      => icons.wallet
  :bag         => icons.backpack
  :glasses     => icons.glasses
  :jewelry     => icons.gem
  :kitchen     => icons.cooking_pot
  :camping     => icons.tent
  :sports      => icons.bike
  :other       => icons.shapes
}

pub view KindTile(kind: Kind) {
  <span class="tile"><Icon name={kind_icon(kind)}/></span>
}

pub view DeadlineNote(deadline: Deadline) {
  <div class="row deadline">
    <small>"Collect by {day_text(deadline.day)}"</small>
    if deadline.is_overdue { <span class="badge danger">"Overdue"</span> }
  </div>
}

pub view ParcelFacts(parcel: Parcel) {
  <dl class="facts parcel">
    <dt>"Address"</dt>
    <dd>{parcel.address}</dd>
    if parcel.tracking is some(number) {
      <dt>"Tracking number"</dt>
      <dd>{number}</dd>
    }
  </dl>
}

// As in "Sun, Feb 28, 2027". People remember a trip by the days of the week.
pub fn day_text(day: time.Date) -> Text {
  "{locale.weekday_name(day.weekday(), short: true)}, {locale.date(day)}"
}
