// Chooses which servers crash, and when.
import random
import time
import ./network { Crash, Delay }
import ./rounds { FleetSize }
import ./summary { ServerId }

part proofs/crashes

// Neighboring servers that crash together, written as 8-15@120ms. The last server and the time may
// be left out, as in 8.
pub data Outage { first: ServerId, last: ServerId, at: Duration } where first <= last and at >= 0s

pub Outage is Shown {
  fn text(self) -> Text { "{@first}-{@last}@{@at}" }
}

pub Outage is FromText {
  misfit = "must be like 3, 3@50ms or 8-15@120ms"

  fn read(text: Str) -> Outage? {
    (servers, when) = text.cut('@')
    (from, to) = servers.cut('-')
    first = try Size.of(try from.to_int())
    last = try Size.of(try (to else from).to_int())
    at = try time.parse_duration(when else "0s")
    if first <= last and at >= 0s { Outage { first, last, at } } else { none }
  }
}

pub fn Outage.crashes(self) -> List<Crash> {
  claim every id in @first..=@last {
    any crash in result { crash.server == id and crash.at == @at }
  }

  List.filled_by(@last - @first + 1, offset => Crash { server: @first + offset, at: @at })
}

spec fn is_named(id: Int, outages: [Outage]) -> Bool {
  any outage in outages { outage.first <= id <= outage.last }
}

// These are the crashes that the outages give, and no others.
spec fn are_those_of(chosen: [Crash], outages: [Outage]) -> Bool {
  (every outage in outages {
    every id in outage.first..=outage.last {
      any crash in chosen { crash.server == id and crash.at == outage.at }
    }
  })
    and every crash in chosen {
      any outage in outages {
        outage.first <= crash.server <= outage.last and crash.at == outage.at
      }
    }
}

// Each named server has just the times that it was given, and exactly `count` others crash too.
pub spec fn are_as_asked(chosen: [Crash], outages: [Outage], count: Int) -> Bool {
  named = chosen.filter(crash => is_named(crash.server, outages))
  others = chosen.filter(crash => not is_named(crash.server, outages))
  are_those_of(named, outages)
    and others.size == count
    and others.all_distinct(crash => crash.server)
}

// The servers that are in none of the outages, in rising order.
pub fn unnamed(outages: [Outage], fleet: FleetSize) -> List<ServerId> {
  claim every id: ServerId { result.has(id) == (id < fleet and not is_named(id, outages)) }
  claim result.all_distinct(id => id)

  var left = List<ServerId>()
  for id in 0..fleet {
    if not outages.any(outage => outage.first <= id <= outage.last) { left.push(id) }
  }

  left
}

// Picks `count` different servers that are in none of the outages, and spreads their crashes over
// about the time that the rounds take when nothing fails, which is one longest delay for each.
pub fn at_random(
  count: Size,
  outages: [Outage],
  fleet: FleetSize,
  max_delay: Delay,
  edit rng: random.Rng,
) -> List<Crash> {
  require count <= unnamed(outages, fleet).size
  claim result.size == count and result.all_distinct(crash => crash.server)
  claim every crash in result { not is_named(crash.server, outages) }

  window = max_delay * rounds.schedule(0, fleet).size
  victims = rng.sample(unnamed(outages, fleet), count)
  var drawn = List<Crash>()
  for done, id in victims {
    invariant drawn.size == done and every at, crash in drawn { crash.server == victims[at] }

    drawn.push(Crash { server: id, at: Duration.from_ms(rng.between(0, window.ms())) })
  }

  drawn
}
