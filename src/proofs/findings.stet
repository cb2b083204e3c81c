// Which traces are one crash. `examine` claims `are_sites_of` for each trace, and the tally groups
// traces whose sites are equal.
part of findings

// Every trace that crashed at one statement has the same sites, whichever releases fit it and
// wherever they have that statement, if none has it twice in its function.
pub proof fn one_statement_is_one_crash(
  sites: [Site],
  all: [Release],
  possible: [Size],
  stack: [Frame],
  readings: [Reading],
  at: Size,
  crashed: Position,
) {
  require at < stack.size,
    verdicts.are_readings_of(readings, stack),
    possible.all(release => release < all.size)
  require every release in possible {
    verdicts.reading_for(all[release], stack, readings) returns _
  }

  require not possible.is_empty(), are_sites_of(sites, all, possible, stack, readings, at)
  require statements.is_position(all, crashed), statements.is_unrepeated(all, crashed)
  require every release in possible {
    verdicts.check(all[release], stack, readings, at) is :fits(path, function, statement)
      and statements.read_the_same(all, crashed, Position { release, path, function, statement })
      and statements.identify(all, Position { release, path, function, statement }) returns _
  }

  claim if statements.identify(all, crashed) returns id { sites == [:statement(id)] }

  if statements.identify(all, crashed) returns id {
    prove every release in possible {
      site_in(all, release, stack, readings, at) == :statement(id)
    } by {
      if verdicts.check(all[release], stack, readings, at) is :fits(path, function, statement) {
        statements.a_moved_statement_is_the_same(all, crashed, Position {
          release,
          path,
          function,
          statement,
        })
      }
    }

    prove sites.has(site_in(all, possible[0], stack, readings, at))
    prove if sites.size > 1 { sites[0] == sites[1] }
    prove sites.size == 1
  }
}

// Two traces that point to the same sites are one crash, in whatever order their releases have
// them.
pub proof fn the_same_sites_are_one_crash(first: [Site], second: [Site]) {
  require is_in_order(first), is_in_order(second)
  require first.all(site => second.has(site)), second.all(site => first.has(site))
  claim first == second

  same_members_sorted(first, second, (a, b) => sort_key(a) < sort_key(b))
}
