import test_tabs { css }
import server/scenarios { anonymous }
import ./account { joined, signed_in }
import ./main { play }
import ./people { invited }

with scenarios

test "a head ranger adds campgrounds, and renames one" with test_tabs {
  play(() => {
    tab = signed_in("admin").open_tab("/campgrounds")
    expect tab.is_visible("There are no campgrounds yet. A head ranger adds them here.")
    for name in ["Pine Flat", "Mirror Lake"] {
      tab.click("Add a campground")
      tab.type("Name", name)
      tab.type("Where and when to collect", "The kiosk")
      tab.click("Save")
    }

    expect tab.texts(css("li strong")) == ["Mirror Lake", "Pine Flat"]
    tab.click("Edit Pine Flat")
    tab.type("Name", "mirror LAKE")
    tab.click("Save")
    expect tab.is_visible("There's already a campground with that name.")
    tab.type("Name", "Aspen Flat")
    tab.click("Ships finds to families")
    tab.click("Save")
    expect tab.texts(css("li strong, li .badge")) == ["Aspen Flat", "Ships", "Mirror Lake"]
  })
}

test "nobody else can change the campgrounds" {
  play(() => {
    pine = Campground { name: "Pine Flat", pickup: "The kiosk" }
    id = signed_in("admin").send(Server.campgrounds.add(pine))
    other = Campground { ..pine, name: "Other" }
    for caller in [joined("ann"), invited("rita", :ranger).0] {
      expect caller.send(Server.campgrounds.add(other)) fails e and e.kind is :forbidden
      expect caller.send(Server.campgrounds.update(id, Edit.of(pine, other))) fails e
        and e.kind is :forbidden
    }

    expect anonymous().send(Server.campgrounds.list()) fails e and e.kind is :signed_out
  })
}
