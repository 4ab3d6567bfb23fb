// Why the server is closing a connection. The phone gets "ERR" and the case's name.
pub type Refusal =
  | bad       // The line is malformed, or a value in it is out of range.
  | token     // The token isn't any courier's.
  | busy      // The courier holds as many connections as it may, and this replaces none of them.
  | missing   // There's no such map.
  | past      // The deadline has passed, and the delivery is new or has been forgotten.
  | terms     // The name's delivery is still going, and began with another map, deadline or cap.
  | full      // The courier has too many deliveries, or too many cancelled ones.
  | order     // The receipt isn't for the range that was just sent.
  | replaced  // The phone has opened a newer connection of this kind.
  | down      // The server can't go on just now, so the phone should connect again later.
