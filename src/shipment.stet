// A family's request to have its find shipped.
import server/private_rows { Private }

pub type Address = Text
  where not it.is_blank() and it.char_count() <= 300, "Enter an address of up to 300 characters."

pub data Destination { address: Address }

// The destination's owner is the family. `request_id` is made with the request, and gives its place
// in line. `revision` is made anew at each change.
pub data Shipment { request_id: Text, revision: Text, destination: Private<Destination> }

// A shipment as its family and the rangers see it.
pub data Parcel { address: Address }
