// Gives each link the timeline of the zone that it leads to.

part of compile

fn add_links(edit zones: Zones, parsed: Source) {
  proved require every name: Text { zones.has(name) == parsed.zones.has(name) }
  proved require parsed.is_whole_but(none)
  claim if succeeds {
    (every name: Text {
      zones.has(name) == (parsed.zones.has(name) or parsed.links.has(name))
    })
      and (every name, zone in old zones { identical(zones[name], zone) })
      and every name, link in parsed.links {
        zones.has(link.target) and zones[name] == zones[link.target]
      }
  }

  claim if fails mistake {
    any _, link in parsed.links { link.line == mistake.line }
  }

  claim never panics

  for name, link in parsed.links {
    invariant every each: Text {
      zones.has(each)
        == (parsed.zones.has(each) or (parsed.links.has(each) and not _rest.has(each)))
    }

    invariant every each, zone in old zones { identical(zones[each], zone) }
    invariant every each, done in parsed.links {
      _rest.has(each)
        or (destination(parsed, done.target, parsed.links.size) is some(last)
          and zones[each] == (old zones)[last])
    }

    zones[name] = zones[follow(parsed, link)]
  }

  prove every name, link in parsed.links {
    zones.has(link.target) and zones[name] == zones[link.target]
  } by {
    if parsed.links.get(link.target) is some(next) {
      more_steps_lead_to_the_same_zone(parsed, next.target, parsed.links.size - 1)
    }
  }
}

// The name of the zone that a link leads to. If there's none, a later link may be the one at fault.
fn follow(parsed: Source, link: Link) -> Text fails Mistake {
  claim if succeeds {
    destination(parsed, link.target, parsed.links.size) == some(result)
  }

  claim if fails mistake {
    mistake.line == link.line or any _, later in parsed.links { later.line == mistake.line }
  }

  var name = link.target, line = link.line
  for step in 0..parsed.links.size {
    invariant destination(parsed, name, parsed.links.size - step)
      == destination(parsed, link.target, parsed.links.size)

    if parsed.zones.has(name) { return name }
    next = parsed.links.get(name) else fail Mistake { line, message: "no zone is named {name}" }
    name = next.target
    line = next.line
  }

  // After that many steps, the latest link is in the circle itself.
  fail Mistake { line, message: "this link leads in a circle" }
}

// The zone that a name stands for, if it's found by looking at no more than `steps` names.
spec fn destination(parsed: Source, name: Text, steps: Int) -> Text? {
  claim if result is some(zone) { parsed.zones.has(zone) }

  if steps <= 0 { return none }
  if parsed.zones.has(name) {
    name
  } else {
    destination(parsed, (try parsed.links.get(name)).target, steps - 1)
  }
}

proof fn more_steps_lead_to_the_same_zone(parsed: Source, name: Text, steps: Int) {
  claim if destination(parsed, name, steps) is some(zone) {
    destination(parsed, name, steps + 1) == some(zone)
  }
}
