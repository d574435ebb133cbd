// Works out what each address was doing on the chosen day.
import time
import ./captures { Capture }

pub type Evidence = captured(Capture) | captured_later | never_captured

// `next` is the position in the survey of the address that this one forwards to.
pub data Entry { address: Text, evidence: Evidence, next: Size? }

// Whether `evidence` is what the captures say about `address` on `day`.
spec fn is_fair(evidence: Evidence, address: Text, all: [Capture], day: time.Date) -> Bool {
  match evidence {
    :captured(chosen) => all.has(chosen)
      and chosen.address == address
      and time.date(chosen.made) <= day
      and every other in all {
        if other.address == address and time.date(other.made) <= day { other.made <= chosen.made }
      }
    :captured_later => (any other in all { other.address == address }) and every other in all {
      if other.address == address { time.date(other.made) > day }
    }
    :never_captured => every other in all { other.address != address }
  }
}

// Whether `chosen` is the last of the rows that were made at its instant, leaving out redirects to
// itself and then corrections unless there's nothing better, and revisits with no original unless
// there's nothing else.
spec fn wins_tie(chosen: Capture, history: [Capture]) -> Bool {
  last = history.find_last_where(
    other => other.made == chosen.made
      and other.status is not none
      and other.location is not :correction
      and not other.forwards_to_itself()
  )
    else history.find_last_where(other => other.made == chosen.made and other.forwards_to_itself())
    else history.find_last_where(other => other.made == chosen.made and other.status is not none)
    else history.find_last_where(other => other.made == chosen.made)
  last is some(at) and history[at] == chosen
}

spec fn points_at_target(entry: Entry, addresses: [Text]) -> Bool {
  if entry.evidence is :captured(capture) and capture.location is :target(target) {
    entry.next is some(at) and at < addresses.size and addresses[at] == target
  } else {
    entry.next is none
  }
}

spec fn lists_each_once(addresses: [Text], all: [Capture]) -> Bool {
  (every i in 0..addresses.size {
    every j in 0..i { addresses[j] < addresses[i] }
  })
    and (every capture in all { addresses.has(capture.address) })
    and (every capture in all {
      if capture.location is :target(target) { addresses.has(target) }
    })
    and every address in addresses {
      any capture in all { capture.address == address or capture.target() == address }
    }
}

// Returns an entry for each distinct address that the captures name, in alphabetical order.
pub fn on_day(all: [Capture], day: time.Date) -> List<Entry> {
  claim every entry in result { is_fair(entry.evidence, entry.address, all, day) }
  claim every entry in result { points_at_target(entry, result.map(other => other.address)) }
  claim lists_each_once(result.map(entry => entry.address), all)
  claim every entry in result {
    if entry.evidence is :captured(chosen) {
      wins_tie(chosen, all.filter(capture => capture.address == entry.address))
    }
  }

  // In any order of rows, a redirect to itself hides no page, error or other redirect of its
  // instant.
  claim every entry in result {
    if entry.evidence is :captured(chosen) and chosen.forwards_to_itself() {
      every other in all {
        if other.address == entry.address and other.made == chosen.made {
          other.forwards_to_itself() or other.location is :correction or other.status is none
        }
      }
    }
  }

  histories = all.group_by(capture => capture.address)
  addresses = distinct_addresses(all)
  var entries = List<Entry>()
  for at, address in addresses {
    invariant entries.map(entry => entry.address) == addresses[..at]
    invariant every entry in entries { points_at_target(entry, addresses) }

    evidence = if histories.get(address) is some(history) {
      evidence_on(history, day)
    } else {
      :never_captured
    }

    next = if evidence is :captured(capture) and capture.location is :target(target) {
      some(position(addresses, target))
    } else {
      none
    }

    entries.push(Entry { address, evidence, next })
  }

  entries
}

fn position(addresses: [Text], wanted: Text) -> Size {
  proved require addresses.has(wanted)
  proved require every i in 0..addresses.size {
    every j in 0..i { addresses[j] < addresses[i] }
  }

  claim result < addresses.size and addresses[result] == wanted

  addresses.partition_point(other => other < wanted)
}

fn distinct_addresses(all: [Capture]) -> List<Text> {
  claim lists_each_once(result, all)

  var addresses = Set<Text>()
  for at, capture in all {
    invariant every done in all[..at] { addresses.has(done.address) }
    invariant every done in all[..at] {
      if done.location is :target(target) { addresses.has(target) }
    }

    invariant every address in addresses {
      any done in all { done.address == address or done.target() == address }
    }

    addresses.add(capture.address)
    if capture.location is :target(target) { addresses.add(target) }
  }

  addresses.keys().sorted()
}

fn outranks(capture: Capture, other: Capture) -> Bool { capture.rank() > other.rank() }

// Chooses among the captures of one address. Of two that rank equally, the later row wins.
fn evidence_on(history: [Capture], day: time.Date) -> Evidence {
  claim (result is :never_captured) == history.is_empty()
  claim (result is :captured(_)) == history.any(capture => time.date(capture.made) <= day)
  claim if result is :captured(chosen) { wins_tie(chosen, history) }
  claim if result is :captured(chosen) {
    history.has(chosen) and time.date(chosen.made) <= day and every other in history {
      if time.date(other.made) <= day { other.made <= chosen.made }
    }
  }

  var latest: Size? = none
  for at, capture in history {
    invariant if latest is some(best) { best < at and time.date(history[best].made) <= day }
    invariant every row in 0..at {
      if time.date(history[row].made) <= day {
        latest is some(best)
          and not outranks(history[row], history[best])
          and (row <= best or outranks(history[best], history[row]))
      }
    }

    if time.date(capture.made) > day { continue }
    if latest is some(best) and outranks(history[best], capture) { continue }
    latest = at
  }

  if latest is some(best) { return :captured(history[best]) }
  if history.is_empty() { :never_captured } else { :captured_later }
}
