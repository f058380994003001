// Decides which clients are polling too often.
import addr { Addr }
import lru { Lru }
import rate_limit { Bucket, BucketLimit }

// Addresses can be forged, so the table has to be bounded. A client that's forgotten starts again
// with a whole burst, so a full table never gets anyone refused.
const max_clients = 250_000

// A bucket counts whole milliseconds, and NTP's longest poll interval is 2^17 seconds.
pub type PollInterval = Duration
  where 1ms <= it <= 131_072s and it.micros() % 1000 == 0,
    "has to be whole milliseconds, from 1ms to 131072s"

pub type Burst = Int where 1 <= it <= 0x7fff_ffff

// A client may send `burst` requests at once, and earns another with each `interval`.
pub data Pace { interval: PollInterval, burst: Burst }

data Poll { client: Addr, time: MonotonicTime }

pub type Throttle {
  limit: BucketLimit,
  clients: Lru<Addr, Bucket>,
  pub readonly poll_exponent: u8,  // a client that polls every 2^this seconds is never refused
  polls: ProofOnly<List<Poll>> = proof_only([]),
}
  claim @limit.n == 1 and @limit.burst >= 1 and @limit.per.micros() % 1000 == 0
  claim lru.is_well_formed(@clients)
  claim every client: Addr {
    if lru.value_of(@clients, client) is some(bucket) {
      any poll in @polls {
        poll.client == client and bucket.last_seen_micros() <= rate_limit.micros_of(poll.time)
      }
    }
  }

pub fn Throttle.new(pace: Pace, capacity: Int = max_clients) -> Throttle {
  claim result.limit.per == pace.interval and result.limit.burst == pace.burst
  claim result.polls.is_empty()

  var poll_exponent = u8(0)
  while 1s * (1 << poll_exponent) < pace.interval { poll_exponent += 1 }
  Throttle {
    limit: BucketLimit { n: 1, per: pace.interval, burst: pace.burst },
    clients: Lru.new(max_entries: capacity, max_weight: 0),
    poll_exponent,
  }
}

// A client is an address without its port, since many use a new port for each request. A request
// that's refused costs nothing, so a client that slows down is served again.
pub fn Throttle.allows(edit self, client: Addr, now: MonotonicTime) -> Bool {
  // A client that's new, or has waited an interval, is served whatever the others have sent.
  claim result or any poll in old @polls { poll.client == client and now - poll.time < @limit.per }
  claim @limit == old @limit and @polls == old @polls + [Poll { client, time: now }]

  var bucket = @clients.get(client) else Bucket.full(@limit, now)
  decision = bucket.try_take(@limit, now)
  _ = @clients.put(client, bucket, weight: 0)
  @polls = proof_only(@polls + [Poll { client, time: now }])
  decision is :allowed
}
