// Remembers derived factors.
//
// An entry's key is the whole Connection, which has the revision of each unit that the factor
// depends on. Redefining one of those units changes the key, so the old entry can't be found again,
// even if a slow request only adds it afterward. It's evicted when its room is needed.
import json { Json }
import settings { Given }
import server/cached
import ./chains { Connection }
import ./ratio { Positive }

pub data Derived is Json { factor: Positive, at: Moment }

pub type Deriver {}

pub Deriver is cached.Source {
  name = "derived_factors"
  ttl = 24h
  fn answer(self, connection: Connection) -> Derived {
    claim succeeds and connection.has_factor(result.factor)

    Derived { factor: connection.factor(), at: Clock.now() }
  }
}

pub type Cache = cached.Cache<Deriver>

pub fn new_cache() -> Cache { cached.new(Deriver {}) }

pub fn derive(connection: Connection) -> Derived {
  claim if succeeds {
    any cached.Cache<Deriver>.ask(_, asked) returned answer {
      asked == connection and answer == result
    }
  }

  // The library claims nothing of what its cache gives back, so each call in a test checks that.
  tested claim if succeeds { result.factor == connection.factor() }

  Given<Cache>.get().ask(connection)
}
