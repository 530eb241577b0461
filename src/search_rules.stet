// What the search's claims mean. None of this runs.
part of search

// Something was typed, and each word of it is a different whole word of the person's name.
pub spec fn is_exact_match(staff: Directory, id: Id, typed: [Text]) -> Bool {
  person = staff.people.get(Int(id)) else return false
  name = names.words(person.name)
  typed.size > 0 and every word in typed {
    name.has(word) and typed.count(each => each == word) <= name.count(each => each == word)
  }
}

spec fn is_whole_name(staff: Directory, id: Id, typed: [Text]) -> Bool {
  person = staff.people.get(Int(id)) else return false
  typed.size > 0 and names.words(person.name) == typed
}

// **Exact first.**
spec fn has_exact_first(staff: Directory, typed: [Text], hits: [Hit]) -> Bool {
  none_is_left_out = every i in 0..staff.people.size {
    if is_exact_match(staff, Id(i), typed) {
      any hit in hits { hit.id == Id(i) }
    }
  }

  none_follows_another_kind = every later in 0..hits.size {
    if is_exact_match(staff, hits[later].id, typed) {
      every earlier in 0..later { is_exact_match(staff, hits[earlier].id, typed) }
    }
  }

  // Those whose whole name was typed, in order, come before even the other exact matches.
  whole_names_lead = every later in 0..hits.size {
    if is_whole_name(staff, hits[later].id, typed) {
      every earlier in 0..later { is_whole_name(staff, hits[earlier].id, typed) }
    }
  }

  just_they_are_labeled = every hit in hits {
    (hit.likeness.kind is :exact) == is_exact_match(staff, hit.id, typed)
  }

  none_is_left_out and none_follows_another_kind and whole_names_lead and just_they_are_labeled
}

// The typed words end with the whole name of this team.
spec fn ends_with_team(typed: [Text], team: [Text]) -> Bool {
  0 < team.size <= typed.size and typed[typed.size - team.size..] == team
}

// `team` has the words of the longest team's name that was typed last, and is none if none was.
spec fn is_typed_team(staff: Directory, typed: [Text], team: List<Text>?) -> Bool {
  words = team
    else return every name in staff.teams { not ends_with_team(typed, names.words(name)) }
  ends_with_team(typed, words)
    and (any name in staff.teams { names.words(name) == words })
    and every name in staff.teams {
      if ends_with_team(typed, names.words(name)) { names.words(name).size <= words.size }
    }
}

spec fn is_in_team(staff: Directory, id: Id, team: [Text]) -> Bool {
  person = staff.people.get(Int(id)) else return false
  names.words(person.team) == team
}

// It's one of `everyone`, and has a guess's label.
spec fn is_guess(hit: Hit, everyone: [Id]) -> Bool {
  everyone.has(hit.id) and hit.likeness.kind is not :exact | :team
}
