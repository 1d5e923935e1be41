// Which calls go in a list. Each is opened through access.stet, so a list leaves out any that its
// reader may not see. The limits on their lengths are in share/listing.stet.
import server/backend { User }
import ./access { Opened }
import ./state { State }

// Those of these calls that are booked and haven't begun, in the same order.
pub fn booked_to_come(db: State, user: User, ids: [Text], now: Moment) -> List<Opened> {
  claim every opened in result {
    identical(access.open(db, user, opened.id), some(opened))
      and not opened.call.is_canceled
      and opened.call.start > now
  }

  claim every id in ids {
    if access.open(db, user, id) is some(opened)
        and not opened.call.is_canceled
        and opened.call.start > now {
      any listed in result { listed.id == id }
    }
  }

  var found = List<Opened>()
  for id in ids {
    opened = access.open(db, user, id) else continue
    if not opened.call.is_canceled and opened.call.start > now { found.push(opened) }
  }

  found
}

// These calls, without the canceled ones after the first `max_canceled`.
pub fn with_few_canceled(db: State, user: User, ids: [Text], max_canceled: Size) -> List<Opened> {
  claim every opened in result { identical(access.open(db, user, opened.id), some(opened)) }
  claim result.size <= ids.size and result.count(it => it.call.is_canceled) <= max_canceled

  // Canceled calls never push out one that's booked.
  claim every id in ids {
    if access.open(db, user, id) is some(opened) and not opened.call.is_canceled {
      any listed in result { listed.id == id }
    }
  }

  var found = List<Opened>(), canceled = 0
  for id in ids {
    invariant canceled == found.count(it => it.call.is_canceled) and canceled <= max_canceled

    opened = access.open(db, user, id) else continue
    if opened.call.is_canceled {
      if canceled == max_canceled { continue }
      canceled += 1
    }

    found.push(opened)
  }

  found
}

// The user's calls that began by `last_start`, newest first. It has up to `most` booked ones and
// `most` canceled ones, and ends with the hour in which the booked ones reach `most`.
pub fn recent(db: State, user: User, last_start: Moment, most: Size) -> List<Opened> {
  spec booked_count = result.count(it => not it.call.is_canceled)
  claim every opened in result { identical(access.open(db, user, opened.id), some(opened)) }
  claim booked_count <= most and result.count(it => it.call.is_canceled) <= most
  claim every id: Text {
    if booked_count < most and db.had_call(id, user.id, user.role, last_start) {
      any listed in result { listed.id == id }
    }
  }

  var found = List<Opened>(), booked = 0, canceled = 0, oldest = last_start
  for row in access.calls_of(db, user).reversed() {
    invariant canceled == found.count(it => it.call.is_canceled) and canceled <= most
    invariant booked == found.count(it => not it.call.is_canceled) and booked <= most
    invariant every id: Text {
      if booked < most and db.had_call(id, user.id, user.role, last_start) {
        _rest.rows_left().get(id) is not none or any listed in found { listed.id == id }
      }
    }

    // This skips the later calls itself, since a proof can't tell which ones `through` leaves out.
    is_later =
      row.read(stored => access.read_call(user, stored) is some(own) and own.start > last_start)
    if is_later { continue }

    opened = access.open(db, user, row.key()) else continue
    if booked == most and opened.call.start < oldest { break }
    if opened.call.is_canceled {
      if canceled == most { continue }
      canceled += 1
    } else {
      if booked == most { continue }
      (booked, oldest) = (booked + 1, opened.call.start)
    }

    found.push(opened)
  }

  found
}
