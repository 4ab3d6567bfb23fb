// A phone for the scenes in main.tests and scenes/. It knows the protocol only from README.md.
import crc
import tasks
import server/scenarios { close, write_bytes_until }

// What arrived in a range.
pub data Piece { offset: Size, bytes: List<u8> }

pub fn Piece.receipt(self) -> Text { "GOT {@offset} {crc.crc32(0, @bytes).hex(8)}\n" }

// The parts of an END line.
pub data Account { ending: Text, paid: Int, kept: Int, cap: Int }

pub const done_for_free = "END on_time paid=0 kept=0 cap=0"

// Leaves out the notices that come whenever the estimate moves.
pub fn without_plans_or_warnings(lines: [Text]) -> List<Text> {
  lines.filter(line => line.cut(' ').0 is not "PLAN" | "WARN")
}

// One connection, with what has been read from it so far.
pub data Line {
  name: Text,
  input: List<u8> = [],
  heard: List<Text> = [],  // every line but the ranges' headers
  range_bytes: Int = 0,    // the total size of the ranges that were announced
  is_closed: Bool = false,
}

pub fn Line.say(edit self, text: Str) { @exchange(text, 0s) }

fn Line.exchange(edit self, text: Str, timeout: Duration) {
  if @is_closed { return }
  reply = write_bytes_until(@name, text, timeout, so_far => not so_far.bytes().is_empty())
  @input.extend(reply.bytes())
  @is_closed = reply.is_closed()
}

// Reads up to the next range, or returns none if the connection closes or none comes in time.
pub fn Line.next_range(edit self, timeout: Duration) -> Piece? {
  give_up = Clock.now() + timeout
  loop {
    if @take_range() is some(piece) { return piece }
    if @is_closed or Clock.now() >= give_up { return none }
    @exchange("", give_up - Clock.now())
  }
}

// The same, where a range has to come.
pub fn Line.expect_range(edit self, timeout: Duration) -> Piece {
  @next_range(timeout) else panic("no range")
}

fn Line.take_range(edit self) -> Piece? {
  loop {
    end = try @input.find('\n')
    text = @input[..end].utf8_lossy()
    ["RANGE", offset, count, checksum] = text.words().list() else {
      @heard.push(text)
      @input.remove_range(0, end + 1)
      continue
    }

    size = count.to_int() else panic("a range has a size")
    bytes = copy (try @input.slice(end + 1, end + 1 + size))
    expect crc.crc32(0, bytes).hex(8) == checksum
    @input.remove_range(0, end + 1 + size)
    @range_bytes += size
    return Piece { offset: offset.to_int() else panic("a range has an offset"), bytes }
  }
}

// Returns the lines that have come since the last call, after waiting this long with no range.
pub fn Line.listen(edit self, time: Duration) -> List<Text> {
  expect @next_range(time) is none
  replace(edit @heard, [])
}

// Sends a line, and returns the lines that come in the next moment, with no range.
pub fn Line.ask(edit self, text: Str) -> List<Text> {
  @heard.clear()
  @say("{text}\n")
  @listen(200ms)
}

// Returns the answer to the OPEN line.
pub fn Line.first_answer(edit self) -> Text {
  if @heard.is_empty() { _ = @next_range(200ms) }
  @heard.first() else panic("no answer")
}

// Reads the last line that was heard, which has to be an END.
pub fn Line.account(self) -> Account {
  some(["END", ending, paid, kept, cap]) = @heard.last()?.words().list() else panic("no account")
  Account {
    ending,
    paid: field(paid, "paid="),
    kept: field(kept, "kept="),
    cap: field(cap, "cap="),
  }
}

fn field(word: Str, label: Str) -> Int {
  word.strip_prefix(label)?.to_int() else panic("an account's words are in order")
}

pub fn Line.hang_up(edit self) {
  close(@name)
  @is_closed = true
}

pub data Phone {
  token: Text,
  deadline: Int,
  cap: Int,
  map_name: Text = "city.map",
  pieces: List<Piece> = [],
}

pub fn Phone.new(token: Str, time_left: Duration, cap: Int) -> Phone {
  Phone { token, deadline: (Clock.now() + time_left).seconds(), cap }
}

// `lines` are sent in the same write as the OPEN.
pub fn Phone.open(self, kind: Str, name: Str, delivery: Str = "monday", lines: Str = "") -> Line {
  var line = Line { name }
  line.say("OPEN {@token} {kind} {delivery} {@map_name} {@deadline} {@cap}\n{lines}")
  line
}

pub fn Phone.confirm(edit self, edit line: Line, piece: Piece) {
  @pieces.push(piece)
  line.say(piece.receipt())
}

// Takes ranges at `speed` bytes a second, until the connection closes or `time` has passed.
pub fn Phone.download(edit self, edit line: Line, speed: Int, time: Duration) {
  stop = Clock.now() + time
  while Clock.now() < stop and line.next_range(stop - Clock.now()) is some(piece) {
    _ = tasks.sleep(1s * piece.bytes.size / speed)
    @confirm(edit line, piece)
  }
}

// What the five ranges before the first large one add up to.
pub const before_stall = 248 << 10

// Takes ranges until they've grown to 256 KB, and leaves the next one unread. The network holds
// only 64 KB of that, so the server is stuck in its write until the line is read again.
pub fn Phone.stall_in_large_range(edit self, edit line: Line) {
  loop {
    piece = line.expect_range(1m)
    @confirm(edit line, piece)
    if piece.bytes.size == 128 << 10 { break }
  }

  expect line.input.is_empty()
}

// Puts the confirmed pieces together.
pub fn Phone.map(self) -> List<u8> {
  var map = List<u8>()
  for piece in @pieces {
    map.grow_to(max(map.size, piece.offset + piece.bytes.size), 0)
    for at, byte in piece.bytes { map[piece.offset + at] = byte }
  }

  map
}
