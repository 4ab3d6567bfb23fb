// One map on its way to one phone. It outlives the connections that carry it.
import server/store
import ./maps { Version }
import ./terms { Terms }

pub type Delivery { pub readonly terms: Terms, pub readonly version: Version }

pub Delivery is store.Row

pub fn Delivery.new(terms: Terms, version: Version) -> Delivery { Delivery { terms, version } }
