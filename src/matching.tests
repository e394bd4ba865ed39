import ./find { Place }
import ./park { feb, lost_toy, stay_at, toy_at }

// They went from Mirror Lake to Pine Flat on the 24th.
fn road_trip(last_had: Int) -> Loss {
  Loss {
    ..lost_toy("pine"),
    last_had: feb(last_had),
    stays: [stay_at("pine", 24, 26), stay_at("lake", 20, 24)],
  }
}

// Gives the positions of the finds that are listed, in order.
fn listed(loss: Loss, notices: [Notice]) -> Text {
  candidates = List.filled_by(notices.size, i => Candidate { find_id: "{i}", notice: notices[i] })
  short_list(loss, candidates).map(it => it.find_id).join(" ")
}

test "a find from the day that they last had it could be theirs, but not one from the day before" {
  expect could_be_theirs(lost_toy("pine"), toy_at("pine", day: 27).notice)
  expect not could_be_theirs(lost_toy("pine"), toy_at("pine", day: 26).notice)
}

test "a find has to be the same kind of thing, at a campground of theirs" {
  expect not could_be_theirs(lost_toy("pine"), toy_at("lake").notice)
  expect not could_be_theirs(Loss { ..lost_toy("pine"), kind: :keys }, toy_at("pine").notice)
}

test "a stay doesn't count before it began, or if they had the item after it" {
  expect not could_be_theirs(road_trip(21), toy_at("pine", day: 23).notice)
  expect could_be_theirs(road_trip(21), toy_at("pine", day: 24).notice)
  expect could_be_theirs(road_trip(24), toy_at("lake").notice)
  expect not could_be_theirs(road_trip(25), toy_at("lake").notice)
}

test "something that turns up years later could still be theirs" {
  far_off = time.Date.of(9999, 12, 31) else panic("that's a date")
  expect listed(lost_toy("pine"), [Notice { ..toy_at("pine").notice, found_on: far_off }]) == "0"
}

test "their site comes first, then their words, then the soonest, and only five are listed" {
  loss = Loss {
    ..lost_toy("pine"),
    last_had: feb(20),
    stays: [stay_at("pine", 19, 21, site: "14")],
  }

  ball = toy_at("pine", description: "Ball", place: "Site 140").notice
  notices = [
    Notice { ..ball, found_on: feb(27) },
    Notice { ..ball, found_on: feb(25) },
    Notice { ..ball, found_on: feb(22) },
    Notice { ..ball, found_on: feb(22) },
    Notice { ..ball, description: "Two rabbits" },
    Notice { ..ball, place: "Site 14" },
  ]
  expect listed(loss, notices) == "5 4 2 3 1"
  expect listed(loss, []) == ""
}

test "days are counted from the later of two stays at one campground" {
  loss = Loss { ..road_trip(1), stays: [stay_at("pine", 20, 25), stay_at("pine", 1, 3)] }
  expect clues(loss, toy_at("pine", day: 28).notice).days_after_leaving == 3
  expect clues(loss, toy_at("pine", day: 10).notice).days_after_leaving == 7
}

test "their site only counts at the campground where they had it" {
  stays: List<Stay> = [stay_at("lake", 24, 27, site: "14"), stay_at("pine", 27, 28, site: "9")]
  loss = Loss { ..lost_toy("pine"), stays }
  expect clues(loss, toy_at("lake").notice).is_at_their_site
  expect not clues(loss, toy_at("pine").notice).is_at_their_site
  expect clues(loss, toy_at("pine", place: "Site 9").notice).is_at_their_site
}

test "a trip may have both a numbered site and a named one" {
  stays: List<Stay> = [stay_at("pine", 24, 27, site: "Yurt"), stay_at("pine", 27, 28, site: "9")]
  (place, is_theirs): (Place, Bool) = each(("By the yurt", true), ("#9", true), ("Tap 9", false))
  loss = Loss { ..lost_toy("pine"), stays }
  expect clues(loss, toy_at("pine", place: place).notice).is_at_their_site == is_theirs
}
