part of crashes

// Named crashes and drawn ones can be told apart again once they're in one list.
pub proof fn stay_apart(outages: [Outage], named: [Crash], drawn: [Crash]) {
  require are_those_of(named, outages), drawn.all_distinct(crash => crash.server)
  require every crash in drawn { not is_named(crash.server, outages) }
  claim are_as_asked(named + drawn, outages, drawn.size)

  filter_join(named, drawn, crash => is_named(crash.server, outages))
}
