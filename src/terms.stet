// What a phone states when it opens a connection, and what it may change later.

// The name of a map or of a delivery. A map's name can't lead out of the folder or to a hidden
// file.
pub type Name = Text where is_name(it)

fn is_name(text: Str) -> Bool {
  1 <= text.size <= 128
    and not text.starts_with(".")
    and text.bytes.all(c => c is 'a'..='z' | 'A'..='Z' | '0'..='9' | '.' | '_' | '-')
}

pub type Kind = free | paid

// `cap` is the most bytes that may be sent in paid ranges.
pub data Terms { map: Name, deadline: Moment, cap: Size }

pub Terms is Ordered

pub type AmendmentNumber = Int where 1 <= it <= 1 << 56

// The phone numbers its amendments, so that one that's late or repeated can't undo a newer one.
pub data Amendment { number: AmendmentNumber, deadline: Moment, cap: Size }
