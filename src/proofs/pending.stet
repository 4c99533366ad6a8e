// How the list of what's moving changes at an arrival, given that no flight is in it twice.
part of evening

spec fn has_no_repeats(flights: [Flight]) -> Bool {
  every each: Flight { flights.count_of(each) <= 1 }
}

proof fn taking_one(flights: [Flight], at: Int) {
  require has_no_repeats(flights) and 0 <= at < flights.size
  claim every each: Flight {
    flights.without(at).count_of(each) + (if each == flights[at] { 1 } else { 0 })
      == flights.count_of(each)
  }

  claim has_no_repeats(flights.without(at))
  claim every other in flights.without(at) { flights.has(other) and other != flights[at] }
}

proof fn dropping_the_intercepted(before: [Flight], incidents: [Incident], after: [Flight]) {
  require has_no_repeats(before)
  require every each: Flight {
    incidents.count_of(:intercepted(each)) <= before.count_of(each)
  }

  require after == before.filter(other => not incidents.has(:intercepted(other)))
  claim every each: Flight {
    after.count_of(each) + incidents.count_of(:intercepted(each)) == before.count_of(each)
  }

  claim every prop: Prop {
    in_flight(prop, after) + stops(prop, incidents) == in_flight(prop, before)
  }

  stops_add_up(before, incidents, after)
}
