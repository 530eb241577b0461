// Finds people by name and team, with the best matches first.
part search_index, search_rules, search_spacings

import ./directory { Directory, Id }
import ./likeness { Likeness, Word }
import ./names

pub data Hit { id: Id, likeness: Likeness }

// Lists the exact matches, then those in a team that ends the query, and then the guesses. If no
// words were typed, this lists everyone.
pub fn Index.find(self, query: Str) -> List<Hit> {
  spec words = names.words(query)
  claim has_exact_first(@staff, words, result)

  // Each hit is someone in the directory, and nobody is listed twice.
  claim every hit in result { Int(hit.id) < @staff.people.size }
  claim result.all_distinct(hit => hit.id)

  // **The team.** Without one, the query is just a name.
  spec typed_team = @team_at_end(words)
  claim if typed_team is none { result == @find_by_name(words) }

  // Everyone who has that label is in the team that was typed.
  claim every hit in result {
    if hit.likeness.kind is :team {
      typed_team is some(team) and is_in_team(@staff, hit.id, team)
    }
  }

  // Those in it whom the words before it would find are all listed, and only they have the label.
  claim if typed_team is some(team) {
    every named in @find_by_name(words[..words.size - team.size]) {
      if is_in_team(@staff, named.id, team) {
        any hit in result { hit.id == named.id and hit.likeness.kind is :exact | :team }
      }
    }
  }

  claim if typed_team is some(team) {
    every hit in result {
      if hit.likeness.kind is :team {
        any named in @find_by_name(words[..words.size - team.size]) { named.id == hit.id }
      }
    }
  }

  // Only exact matches come before them, and no other match of the whole query is lost.
  claim every later in 0..result.size {
    if result[later].likeness.kind is :team {
      every earlier in 0..later { result[earlier].likeness.kind is :exact | :team }
    }
  }

  claim every named in @find_by_name(words) {
    any hit in result { hit.id == named.id }
  }

  typed = names.words(query)
  by_name = @find_by_name(typed)
  team = @team_at_end(typed) else return by_name
  members = @find_by_name(typed[..typed.size - team.size])
    .filter(hit => @entries[Int(hit.id)].team == team and not @is_exact(hit.id, typed))
    .map(hit => Hit { id: hit.id, likeness: Likeness { kind: :team } })
  listed = Set.of(members.map(hit => hit.id))
  exact = by_name.filter(hit => hit.likeness.kind is :exact)
  guesses = by_name.filter(hit => hit.likeness.kind is not :exact and not listed.has(hit.id))
  exact + members + guesses
}

// Returns the words of the longest team's name that the typed words end with.
fn Index.team_at_end(self, typed: [Text]) -> List<Text>? {
  claim is_typed_team(@staff, typed, result)

  @teams
    .filter(team => not team.is_empty() and typed.last_items(team.size) == team)
    .max_by(team => team.size)
}

fn Index.find_by_name(self, typed: [Text]) -> List<Hit> {
  claim has_exact_first(@staff, typed, result)
  claim every hit in result { Int(hit.id) < @staff.people.size }
  claim result.all_distinct(hit => hit.id)
  claim every hit in result { hit.likeness.kind is not :team }

  everyone = List.filled_by(@entries.size, i => Id(i))
  exact = everyone.filter(id => @is_exact(id, typed)).map(id => @exact_hit(id, typed))
  similar = @similar_hits(everyone, typed).filter(hit => not @is_exact(hit.id, typed))

  // These steps keep the proofs of the order, the labels and the lack of repeats quick.
  prove exact.all_distinct(hit => hit.id) and similar.all_distinct(hit => hit.id)
  prove every hit in exact {
    hit.likeness.kind is :exact and is_exact_match(@staff, hit.id, typed)
  }

  prove every hit in exact {
    hit.likeness == if is_whole_name(@staff, hit.id, typed) { whole_name } else { words_of_name }
  }

  prove every hit in similar {
    hit.likeness.kind is not :exact | :team and not is_exact_match(@staff, hit.id, typed)
  }

  @best_first(exact) + @best_first(similar)
}

fn Index.is_exact(self, id: Id, typed: [Text]) -> Bool {
  claim result == is_exact_match(@staff, id, typed)

  name = @entries[Int(id)].name
  not typed.is_empty() and typed.all(word => {
    name.has(word) and name.count(each => each == word) >= typed.count(each => each == word)
  })
}

// The whole name, in order, beats some of its words or another order of them.
const whole_name = Likeness { kind: :exact, distance: 0 }
const words_of_name = Likeness { kind: :exact, distance: 1 }

fn Index.exact_hit(self, id: Id, typed: [Text]) -> Hit {
  Hit { id, likeness: if @entries[Int(id)].name == typed { whole_name } else { words_of_name } }
}

fn Index.best_first(self, take hits: List<Hit>) -> List<Hit> {
  claim is_permutation(result, old hits)
  claim every later in 0..result.size {
    every earlier in 0..later {
      if result[earlier].likeness.kind == result[later].likeness.kind {
        result[earlier].likeness.distance <= result[later].likeness.distance
      }
    }
  }

  hits.sort_by(hit => (hit.likeness.rank(), @entries[Int(hit.id)].name[..]))
  hits
}
