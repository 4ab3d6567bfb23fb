// The lines that a phone and the server exchange. README.md describes them.
import ./delivery { Delivery, Ending, Quote }
import ./ledger { Ledger, Range }
import ./notices { Notice }
import ./refusal { Refusal }
import ./terms { Amendment, AmendmentNumber, Kind, Name, Terms }

pub const max_line_size = 1_024

// ## From the phone

pub data Open { token: Text, kind: Kind, delivery: Name, terms: Terms }

pub fn parse_open(line: [u8]) -> Open? {
  ["OPEN", token, kind, delivery, map, deadline, cap] =
    (try line.utf8()).split(' ').list() else return none

  Open {
    token,
    kind: try Kind.from_name(kind),
    delivery: try Name.of(delivery),
    terms: Terms {
      map: try Name.of(map),
      deadline: try parse_deadline(deadline),
      cap: try parse_cap(cap),
    },
  }
}

fn parse_deadline(word: Str) -> Moment? { Moment.checked_from_seconds(try word.parse_digits(10)) }

fn parse_cap(word: Str) -> Size? { Size.of(try word.parse_digits(10)) }

// `checksum` is the CRC-32 of the bytes that the phone received.
pub data Receipt { offset: Int, checksum: u32 }

// What a phone may send after its OPEN.
pub type Message = got(Receipt) | amend(Amendment) | quote(deadline: Moment) | cancel

pub fn parse_message(line: [u8]) -> Message? {
  match (try line.utf8()).split(' ').list() {
    ["GOT", offset, checksum] => Message.got(Receipt {
      offset: try offset.parse_digits(10),
      checksum: try u32.of(try checksum.parse_digits(16)),
    })
    ["AMEND", number, deadline, cap] => Message.amend(Amendment {
      number: try AmendmentNumber.of(try number.parse_digits(10)),
      deadline: try parse_deadline(deadline),
      cap: try parse_cap(cap),
    })
    ["QUOTE", deadline] => Message.quote(try parse_deadline(deadline))
    ["CANCEL"] => Message.cancel
    else => none
  }
}

// Whether a whole AMEND line is among those in `input`, even a malformed one.
pub fn has_amendment(input: [u8]) -> Bool {
  end = input.find_last('\n') else return false
  input[..end].split('\n').any(line => line.starts_with("AMEND"))
}

// The same for CANCEL.
pub fn has_cancel(input: [u8]) -> Bool {
  end = input.find_last('\n') else return false
  input[..end].split('\n').any(line => line.strip_prefix("CANCEL") is some([] | [' ' | '\r', ..]))
}

// ## From the server

pub fn accepted(size: Size) -> Text { "OK {size}\n" }

pub fn range_header(range: Range, checksum: u32) -> Text {
  "RANGE {range.offset} {range.size} {checksum.hex(8)}\n"
}

pub fn terms_line(delivery: Delivery) -> Text {
  claim result
    == "TERMS {delivery.amendment_number} {delivery.terms.deadline.seconds()} {delivery.ledger.cap}\n"

  terms = delivery.terms
  "TERMS {delivery.amendment_number} {terms.deadline.seconds()} {terms.cap}\n"
}

pub fn notice_line(notice: Notice, ledger: Ledger) -> Text {
  claim match notice {
    :outlook(:free) => result == "PLAN free\n"
    :outlook(:paid(from)) => result == "PLAN paid {from.seconds()}\n"
    :outlook(:short(bytes)) => result == "WARN {bytes}\n"
    :missed(_) => result == "MISSED paid={ledger.paid} kept={ledger.kept()} cap={ledger.cap}\n"
  }

  match notice {
    :outlook(:free) => "PLAN free\n"
    :outlook(:paid(from)) => "PLAN paid {from.seconds()}\n"
    :outlook(:short(bytes)) => "WARN {bytes}\n"
    :missed(_) => "MISSED {account(ledger)}\n"
  }
}

pub fn final_account(ending: Ending, ledger: Ledger) -> Text {
  claim result == "END {ending.name} paid={ledger.paid} kept={ledger.kept()} cap={ledger.cap}\n"

  "END {ending.name} {account(ledger)}\n"
}

fn account(ledger: Ledger) -> Text { "paid={ledger.paid} kept={ledger.kept()} cap={ledger.cap}" }

pub const declined_as_past = "DECLINED past\n"

pub fn quote_line(quote: Quote) -> Text {
  claim if quote is :need(cap, short) { result == "NEED cap={cap} short={short}\n" }

  match quote {
    :need(cap, short) => "NEED cap={cap} short={short}\n"
    :past => declined_as_past
    :early => "DECLINED early\n"
  }
}

pub fn refused(reason: Refusal) -> Text { "ERR {reason.name}\n" }
