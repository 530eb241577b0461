// What the rules say of one person on one day. A page's keys and its rows both go by this.
import ./cover { Cover }
import ./directory { Directory, Id }
import ./hours { Day, SharedDay }

pub data Profile {
  me: Id,
  id: Id,
  day: Day,
  // This is none unless they're away.
  cover: Cover?,
  // Who is working that day, if the person to ask isn't.
  working: Id?,
  shared: SharedDay,
  // The next day with shared hours is only looked for if we have none in common on this one.
  has_none_in_common: Bool,
  next_day: Day?,
}

pub fn Profile.new(staff: Directory, me: Id, id: Id, day: Day) -> Profile {
  claim (result.me, result.id, result.day) == (me, id, day)
  claim result.cover == cover.find(staff, id, day)
  claim result.working == cover.find_working(staff, me, id, day)
  claim result.shared == hours.compare(staff.people[me], staff.people[id], day)
  claim result.has_none_in_common == (id != me and result.shared.both.is_empty())
  claim result.next_day
    == if result.has_none_in_common {
      hours.next_shared_day(staff.people[me], staff.people[id], day)
    } else {
      none
    }

  (user, colleague) = (staff.people[me], staff.people[id])
  shared = hours.compare(user, colleague, day)
  has_none_in_common = id != me and shared.both.is_empty()
  Profile {
    me,
    id,
    day,
    cover: cover.find(staff, id, day),
    working: cover.find_working(staff, me, id, day),
    shared,
    has_none_in_common,
    next_day: if has_none_in_common { hours.next_shared_day(user, colleague, day) } else { none },
  }
}
