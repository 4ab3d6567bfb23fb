// Counts each courier's open connections, so that one can't crowd out the rest. Nothing here is
// saved, since no connection outlives the server.
must only panic explicitly

import ./delivery { ConnectionId }
import ./state { Link }
import ./terms { Kind, Name }

pub shared port Roster = Places { enter, leave, set_apart, is_newest }

// A connection counts until this is dropped, however its task ends.
pub unique type Entry { link: Link } cleanup Roster.leave(link)

// A delivery has a place for each kind of connection. An OPEN shares that place with the one that
// it's to replace, since it may yet be refused. An ended delivery's connections neither replace
// nor are replaced, so each has a place apart from those of its name.
type Place = named(Name, Kind) | apart(ConnectionId)

// Each place that a courier has taken, with its connections in the order they came.
type Taken = Map<Place, List<ConnectionId>>

pub type Places { limit: Size, couriers: Map<Text, Taken> = Map() }
  // **The limit.** No courier has more places than that.
  claim every _, taken in @couriers { taken.size <= @limit }

pub fn Places.new(limit: Size) -> Places {
  claim result.limit == limit and result.couriers.is_empty()

  Places { limit }
}

fn place_of(link: Link, has_ended: Bool) -> Place {
  if has_ended { :apart(link.id) } else { :named(link.key.1, link.kind) }
}

spec fn Places.spares_others(self, was: Places, courier: Text) -> Bool {
  @limit == was.limit and every other: Text {
    other == courier or identical(@couriers.get(other), was.couriers.get(other))
  }
}

// Returns none if the courier has no room for this connection.
pub fn Places.enter(edit self, link: Link, has_ended: Bool) -> Entry? {
  // Only the courier's own places decide it, and one that replaces another is always let in.
  claim (result is not none) == match (old @couriers).get(link.key.0) {
    some(taken) => taken.has(place_of(link, has_ended)) or taken.size < @limit
    none => @limit > 0
  }

  claim if result is not none {
    @couriers.get(link.key.0) is some(taken)
      and taken.get(place_of(link, has_ended)) is some(ids)
      and ids.last() == link.id
  }

  claim @spares_others(old self, link.key.0)

  edit taken = @couriers.get_or_insert(link.key.0, Map())
  place = place_of(link, has_ended)
  if not taken.has(place) and taken.size >= @limit { return none }
  taken.get_or_insert(place, []).push(link.id)
  Entry { link }
}

// This does nothing if the connection has left already.
pub fn Places.leave(edit self, link: Link) {
  claim @spares_others(old self, link.key.0)

  edit taken = @couriers.get(link.key.0) else return
  _ = taken.swap_remove(place_of(link, true))
  edit ids = taken.get(place_of(link, false)) else return
  ids.retain(id => id != link.id)
  if ids.is_empty() { _ = taken.swap_remove(place_of(link, false)) }
}

// Call this for the connections of a delivery that has just ended. One that an OPEN has
// already come to replace goes on sharing its place with that.
pub fn Places.set_apart(edit self, link: Link) {
  claim @spares_others(old self, link.key.0)

  edit taken = @couriers.get(link.key.0) else return
  is_alone = taken.get(place_of(link, false)) is some([id]) and id == link.id
  if not is_alone { return }
  _ = taken.swap_remove(place_of(link, false))
  taken[place_of(link, true)] = [link.id]
}

// Whether this is the last to have come of the connections in its place.
pub fn Places.is_newest(self, link: Link) -> Bool {
  @couriers.get(link.key.0)?.get(place_of(link, false))?.last() == link.id
}
