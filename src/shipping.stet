// How an approved family asks for its find to be shipped, changes the address, and cancels.
import calls { Edit }
import server/backend { Tx, User }
import server/private_rows { Private }
import ./access
import ./shipment { Address, Destination, Shipment }
import ./state { State }

const no_request = "You haven't asked for this find to be shipped, or that request has ended."

spec fn is_to(db: State, find_id: Text, family_id: Str, address: Address) -> Bool {
  access.own_parcel(db, family_id, find_id)?.address == address
}

export mutation request(user: User, edit db: State, edit tx: Tx, find_id: Text, address: Address) {
  spec is_offered = (old db).finds.row(find_id) is some(found)
    and found.status == :promised(user.id)
    and (old db).claims.row((find_id, user.id)) is not none
    and (old db).campgrounds.row(found.notice.campground_id)?.ships == true
    and (old db).shipments.row(find_id) is none
  claim succeeds == is_offered
  claim if succeeds { is_to(db, find_id, user.id, address) }

  found = access.promised_find(db, user, find_id)
  if db.shipments.has(find_id) {
    fail calls.invalid("You've already asked for this find to be shipped.")
  }

  campground = access.known_campground(db, found.notice.campground_id)
  if not campground.ships { fail calls.invalid("{campground.name} doesn't ship things.") }
  (id, destination) = (tx.new_id(), Private(user.id, Destination { address }))
  db.shipments.insert(find_id, Shipment { request_id: id, revision: id, destination })
}

export mutation change_address(
  user: User,
  edit db: State,
  edit tx: Tx,
  find_id: Text,
  change: Edit<Address>,
) -> Address {
  claim before access.own_parcel(_, family_id, _) { family_id == user.id }

  claim if succeeds { is_to(db, find_id, user.id, result) }

  _ = access.promised_find(db, user, find_id)
  asked = db.shipments.get(find_id) else fail calls.invalid(no_request)
  saved = access.own_parcel(db, user.id, find_id) else panic("only its family can have asked")
  address = change.over(saved.address)
  if address != saved.address {
    destination = Private(user.id, Destination { address })
    db.shipments.put(find_id, Shipment { ..asked, revision: tx.new_id(), destination })
  }

  address
}

export mutation cancel(user: User, edit db: State, find_id: Text) {
  _ = access.promised_find(db, user, find_id)
  if not db.shipments.has(find_id) { fail calls.invalid(no_request) }
  db.shipments.remove(find_id)
}
