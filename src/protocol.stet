// The lines that a phone and the server exchange. README.md describes them.
import ./refusal { Refusal }
import ./terms { Kind, Name, Terms }

pub const max_line_size = 1_024

pub data Open { token: Text, kind: Kind, delivery: Name, terms: Terms }

pub fn parse_open(line: [u8]) -> Open? {
  ["OPEN", token, kind, delivery, map, deadline, cap] =
    (try line.utf8()).split(' ').list() else return none

  Open {
    token,
    kind: try Kind.from_name(kind),
    delivery: try Name.of(delivery),
    terms: Terms {
      map: try Name.of(map),
      deadline: try Moment.checked_from_seconds(try deadline.parse_digits(10)),
      cap: try Size.of(try cap.parse_digits(10)),
    },
  }
}

pub fn accepted(size: Size) -> Text { "OK {size}\n" }

pub fn refused(reason: Refusal) -> Text { "ERR {reason.name}\n" }
