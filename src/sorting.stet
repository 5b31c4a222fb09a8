// Results in order of how long each zone has had its label.
import error
import filters { Sort }
import server/http

pub type Direction = earliest_first | latest_first

// As in ?sort=-label_since. It's a text, since an optional could be sent empty twice.
pub data Asked is http.Query { sort: Text = "" }

pub fn Asked.direction(self) -> Direction? {
  match @sort {
    "" => none
    "label_since" => :earliest_first
    "-label_since" => :latest_first
    else => fail error.with_field(error.bad_request("sort is label_since or -label_since"), "sort")
  }
}

// Left to itself, the query would reverse the ties as well.
pub fn Direction.by(self, field: Str) -> List<Sort> {
  [Sort { path: [field], descending: self == :latest_first }, Sort { path: ["suffix"] }]
}
