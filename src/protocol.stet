// The lines that a phone and the server exchange. README.md describes them.
import ./delivery { Ending }
import ./ledger { Ledger, Range }
import ./notices { Notice }
import ./refusal { Refusal }
import ./terms { Kind, Name, Terms }

pub const max_line_size = 1_024

// ## From the phone

pub data Open { token: Text, kind: Kind, delivery: Name, terms: Terms }

pub fn parse_open(line: [u8]) -> Open? {
  ["OPEN", token, kind, delivery, map, deadline, cap] =
    (try line.utf8()).split(' ').list() else return none

  Open {
    token,
    kind: try Kind.from_name(kind),
    delivery: try Name.of(delivery),
    terms: Terms {
      map: try Name.of(map),
      deadline: try Moment.checked_from_seconds(try deadline.parse_digits(10)),
      cap: try Size.of(try cap.parse_digits(10)),
    },
  }
}

// `checksum` is the CRC-32 of the bytes that the phone received.
pub data Receipt { offset: Int, checksum: u32 }

pub fn parse_receipt(line: [u8]) -> Receipt? {
  ["GOT", offset, checksum] = (try line.utf8()).split(' ').list() else return none
  Receipt {
    offset: try offset.parse_digits(10),
    checksum: try u32.of(try checksum.parse_digits(16)),
  }
}

// ## From the server

pub fn accepted(size: Size) -> Text { "OK {size}\n" }

pub fn range_header(range: Range, checksum: u32) -> Text {
  "RANGE {range.offset} {range.size} {checksum.hex(8)}\n"
}

pub fn notice_line(notice: Notice, ledger: Ledger) -> Text {
  claim match notice {
    :outlook(:free) => result == "PLAN free\n"
    :outlook(:paid(from)) => result == "PLAN paid {from.seconds()}\n"
    :outlook(:short(bytes)) => result == "WARN {bytes}\n"
    :missed(_) => result == "MISSED paid={ledger.paid} kept={ledger.kept()} cap={ledger.cap}\n"
  }

  match notice {
    :outlook(:free) => "PLAN free\n"
    :outlook(:paid(from)) => "PLAN paid {from.seconds()}\n"
    :outlook(:short(bytes)) => "WARN {bytes}\n"
    :missed(_) => "MISSED {account(ledger)}\n"
  }
}

pub fn final_account(ending: Ending, ledger: Ledger) -> Text {
  claim result == "END {ending.name} paid={ledger.paid} kept={ledger.kept()} cap={ledger.cap}\n"

  "END {ending.name} {account(ledger)}\n"
}

fn account(ledger: Ledger) -> Text { "paid={ledger.paid} kept={ledger.kept()} cap={ledger.cap}" }

pub fn refused(reason: Refusal) -> Text { "ERR {reason.name}\n" }
