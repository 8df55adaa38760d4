// All that the seller enters, and the JSON file that she keeps it in.
import json { Json }
import ./policy { Policy }
import ./records { Records }

pub data Shop { policy: Policy, records: Records = Records {} }

pub Shop is Json

// `path` leads to the mistake, as in records.orders.1041.shipped. It's empty for the file as a
// whole.
pub data InvalidShop { path: Text, reason: Text }

// A json.Error's own text leaves out the ids in its path, which the seller needs to find the order.
pub InvalidShop is Shown {
  fn text(self) -> Text {
    if @path.is_empty() { "the file {@reason}" } else { "{@path}: {@reason}" }
  }
}

// A misspelled field or a repeated id is refused, since skipping it would change a score unseen.
pub fn Shop.from_json(source: [u8]) -> Shop fails InvalidShop {
  json.decode_strict<Shop>(source) catch e {
    fail InvalidShop { path: e.path, reason: "{e.reason}" }
  }
}
