// Chooses which servers crash, and when.
import random
import time
import ./network { Crash, Delay }
import ./rounds { FleetSize }
import ./summary { ServerId }

// Neighboring servers that crash together, written as 8-15@120ms. The last server and the time may
// be left out, as in 8.
pub data Outage { first: ServerId, last: ServerId, at: Duration } where first <= last and at >= 0s

pub Outage is Shown {
  fn text(self) -> Text { "{@first}-{@last}@{@at}" }
}

pub Outage is FromText {
  misfit = "must be like 3, 3@50ms or 8-15@120ms"

  fn read(text: Str) -> Outage? {
    (servers, when) = text.cut('@')
    (from, to) = servers.cut('-')
    first = try Size.of(try from.to_int())
    last = try Size.of(try (to else from).to_int())
    at = try time.parse_duration(when else "0s")
    if first <= last and at >= 0s { Outage { first, last, at } } else { none }
  }
}

pub fn Outage.crashes(self) -> List<Crash> {
  List.filled_by(@last - @first + 1, offset => Crash { server: @first + offset, at: @at })
}

spec fn is_named(id: Int, outages: [Outage]) -> Bool {
  any outage in outages { outage.first <= id <= outage.last }
}

// These are the crashes that the outages give, and no others.
spec fn are_those_of(chosen: [Crash], outages: [Outage]) -> Bool {
  (every outage in outages {
    every id in outage.first..=outage.last {
      any crash in chosen { crash.server == id and crash.at == outage.at }
    }
  })
    and every crash in chosen {
      any outage in outages {
        outage.first <= crash.server <= outage.last and crash.at == outage.at
      }
    }
}

// Each named server has just the times that it was given, and exactly `count` others crash too.
pub spec fn are_as_asked(chosen: [Crash], outages: [Outage], count: Int) -> Bool {
  named = chosen.filter(crash => is_named(crash.server, outages))
  others = chosen.filter(crash => not is_named(crash.server, outages))
  are_those_of(named, outages)
    and others.size == count
    and others.all_distinct(crash => crash.server)
}

// Picks `count` different servers, and spreads their crashes over about the time that the rounds
// take when nothing fails, which is one longest delay for each.
pub fn at_random(
  count: Size,
  fleet: FleetSize,
  max_delay: Delay,
  edit rng: random.Rng,
) -> List<Crash> {
  require count <= fleet

  window = max_delay * rounds.schedule(0, fleet).size
  victims = rng.sample(List.filled_by(fleet, id => id), count)
  victims.map(id => Crash { server: id, at: Duration.from_ms(rng.between(0, window.ms())) })
}
