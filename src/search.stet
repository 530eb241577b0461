// Finds people by name and team, with the best matches first.
import ./directory { Directory, Id }
import ./likeness { Likeness, Word }
import ./names

pub data Hit { id: Id, likeness: Likeness }

// Many people share a word, so each distinct one is stored, and compared, just once.
pub type Index {
  vocabulary: List<Word>,
  entries: List<Entry>,
  // The words of each team's name.
  teams: List<List<Text>>,
  pub readonly staff: ProofOnly<Directory>,
}
  // Each person in the directory has an entry, with the words of their own name and team.
  claim @entries.size == @staff.people.size
  claim every i in 0..@entries.size { @entries[i].name == names.words(@staff.people[i].name) }
  claim every i in 0..@entries.size { @entries[i].team == names.words(@staff.people[i].team) }
  claim @teams.size == @staff.teams.size
  claim every i in 0..@teams.size { @teams[i] == names.words(@staff.teams[i]) }

type WordId = index of Index.vocabulary

// One person, at the position of their Id. `terms` has all the words that they can be found by.
data Entry { name: List<Text>, team: List<Text>, terms: List<Term> }

// `word` is the words of that part of the name, run together.
data Term { word: WordId, part: NamePart }

// The words of a name or a nickname from `start` up to but not including `end`.
data NamePart { start: Size = 0, end: Size = 0, is_nickname: Bool = false }

NamePart is Ordered

fn NamePart.overlaps(self, other: NamePart) -> Bool {
  @is_nickname == other.is_nickname and @start < other.end and other.start < @end
}

pub fn Index.new(staff: Directory) -> Index {
  claim identical(result.staff, staff)

  var ids = Map<Text, WordId>(), team_words = Map<Text, List<Text>>()
  entries = staff.people.map(person => {
    invariant every team, words in team_words { words == names.words(team) }

    name = names.words(person.name)
    var terms = terms_of(name, edit ids)
    for nickname in person.nicknames {
      terms.append(terms_of(names.words(nickname), edit ids, is_nickname: true))
    }

    // Many people share a team, so its name is reduced to words just once for them.
    team = team_words.get_or_insert_by(person.team, () => names.words(person.team))
    Entry { name, team, terms }
  })

  Index {
    vocabulary: ids.keys().map(text => Word.new(text)),
    entries,
    teams: staff.teams.map(team => names.words(team)),
    staff: proof_only(staff),
  }
}

const max_joined_words = 4

// Spaces can't be heard, so "van der Berg" is also known as "vanderberg". Terms of fewer words
// come first, so that they win a tie and leave more of the name for the next typed word.
fn terms_of(words: [Text], edit ids: Map<Text, WordId>, is_nickname: Bool = false) -> List<Term> {
  var terms = List<Term>()
  for count in 1..=max_joined_words {
    for end in count..=words.size {
      (start, next) = (end - count, WordId(ids.size))
      word = ids.get_or_insert(words[start..end].join(""), next)
      terms.push(Term { word, part: NamePart { start, end, is_nickname } })
    }
  }

  terms
}

// Something was typed, and each word of it is a different whole word of the person's name.
pub spec fn is_exact_match(staff: Directory, id: Id, typed: [Text]) -> Bool {
  person = staff.people.get(Int(id)) else return false
  name = names.words(person.name)
  typed.size > 0 and every word in typed {
    name.has(word) and typed.count(each => each == word) <= name.count(each => each == word)
  }
}

spec fn is_whole_name(staff: Directory, id: Id, typed: [Text]) -> Bool {
  person = staff.people.get(Int(id)) else return false
  typed.size > 0 and names.words(person.name) == typed
}

// **Exact first.**
spec fn has_exact_first(staff: Directory, typed: [Text], hits: [Hit]) -> Bool {
  none_is_left_out = every i in 0..staff.people.size {
    if is_exact_match(staff, Id(i), typed) {
      any hit in hits { hit.id == Id(i) }
    }
  }

  none_follows_another_kind = every later in 0..hits.size {
    if is_exact_match(staff, hits[later].id, typed) {
      every earlier in 0..later { is_exact_match(staff, hits[earlier].id, typed) }
    }
  }

  // Those whose whole name was typed, in order, come before even the other exact matches.
  whole_names_lead = every later in 0..hits.size {
    if is_whole_name(staff, hits[later].id, typed) {
      every earlier in 0..later { is_whole_name(staff, hits[earlier].id, typed) }
    }
  }

  just_they_are_labeled = every hit in hits {
    (hit.likeness.kind is :exact) == is_exact_match(staff, hit.id, typed)
  }

  none_is_left_out and none_follows_another_kind and whole_names_lead and just_they_are_labeled
}

// The typed words end with the whole name of this team.
spec fn ends_with_team(typed: [Text], team: [Text]) -> Bool {
  0 < team.size <= typed.size and typed[typed.size - team.size..] == team
}

// `team` has the words of the longest team's name that was typed last, and is none if none was.
spec fn is_typed_team(staff: Directory, typed: [Text], team: List<Text>?) -> Bool {
  words = team
    else return every name in staff.teams { not ends_with_team(typed, names.words(name)) }
  ends_with_team(typed, words)
    and (any name in staff.teams { names.words(name) == words })
    and every name in staff.teams {
      if ends_with_team(typed, names.words(name)) { names.words(name).size <= words.size }
    }
}

spec fn is_in_team(staff: Directory, id: Id, team: [Text]) -> Bool {
  person = staff.people.get(Int(id)) else return false
  names.words(person.team) == team
}

// If no words were typed, this lists everyone.
pub fn Index.find(self, query: Str) -> List<Hit> {
  spec words = names.words(query)
  claim has_exact_first(@staff, words, result)

  // Each hit is someone in the directory, and nobody is listed twice.
  claim every hit in result { Int(hit.id) < @staff.people.size }
  claim result.all_distinct(hit => hit.id)

  // **The team.** Without one, the query is just a name.
  spec typed_team = @team_at_end(words)
  claim if typed_team is none { result == @find_by_name(words) }

  // Everyone who has that label is in the team that was typed.
  claim every hit in result {
    if hit.likeness.kind is :team {
      typed_team is some(team) and is_in_team(@staff, hit.id, team)
    }
  }

  // Those in it whom the words before it would find are all listed, and only they have the label.
  claim if typed_team is some(team) {
    every named in @find_by_name(words[..words.size - team.size]) {
      if is_in_team(@staff, named.id, team) {
        any hit in result { hit.id == named.id and hit.likeness.kind is :exact | :team }
      }
    }
  }

  claim if typed_team is some(team) {
    every hit in result {
      if hit.likeness.kind is :team {
        any named in @find_by_name(words[..words.size - team.size]) { named.id == hit.id }
      }
    }
  }

  // Only exact matches come before them, and no other match of the whole query is lost.
  claim every later in 0..result.size {
    if result[later].likeness.kind is :team {
      every earlier in 0..later { result[earlier].likeness.kind is :exact | :team }
    }
  }

  claim every named in @find_by_name(words) {
    any hit in result { hit.id == named.id }
  }

  typed = names.words(query)
  by_name = @find_by_name(typed)
  team = @team_at_end(typed) else return by_name
  members = @find_by_name(typed[..typed.size - team.size])
    .filter(hit => @entries[Int(hit.id)].team == team and not @is_exact(hit.id, typed))
    .map(hit => Hit { id: hit.id, likeness: Likeness { kind: :team } })
  listed = Set.of(members.map(hit => hit.id))
  exact = by_name.filter(hit => hit.likeness.kind is :exact)
  guesses = by_name.filter(hit => hit.likeness.kind is not :exact and not listed.has(hit.id))
  exact + members + guesses
}

// Returns the words of the longest team's name that the typed words end with.
fn Index.team_at_end(self, typed: [Text]) -> List<Text>? {
  claim is_typed_team(@staff, typed, result)

  @teams
    .filter(team => not team.is_empty() and typed.last_items(team.size) == team)
    .max_by(team => team.size)
}

fn Index.find_by_name(self, typed: [Text]) -> List<Hit> {
  claim has_exact_first(@staff, typed, result)
  claim every hit in result { Int(hit.id) < @staff.people.size }
  claim result.all_distinct(hit => hit.id)
  claim every hit in result { hit.likeness.kind is not :team }

  everyone = List.filled_by(@entries.size, i => Id(i))
  exact = everyone.filter(id => @is_exact(id, typed)).map(id => @exact_hit(id, typed))
  similar = @similar_hits(everyone, typed).filter(hit => not @is_exact(hit.id, typed))

  // These steps keep the proofs of the order and the labels quick.
  prove every hit in exact {
    hit.likeness.kind is :exact and is_exact_match(@staff, hit.id, typed)
  }

  prove every hit in exact {
    hit.likeness.distance == if is_whole_name(@staff, hit.id, typed) { 0 } else { 1 }
  }

  prove every hit in similar {
    hit.likeness.kind is not :exact | :team and not is_exact_match(@staff, hit.id, typed)
  }

  @best_first(exact) + @best_first(similar)
}

fn Index.is_exact(self, id: Id, typed: [Text]) -> Bool {
  claim result == is_exact_match(@staff, id, typed)

  name = @entries[Int(id)].name
  not typed.is_empty() and typed.all(word => {
    name.has(word) and name.count(each => each == word) >= typed.count(each => each == word)
  })
}

// The whole name, in order, beats a part of a longer one.
fn Index.exact_hit(self, id: Id, typed: [Text]) -> Hit {
  distance = if @entries[Int(id)].name == typed { 0 } else { 1 }
  Hit { id, likeness: Likeness { kind: :exact, distance } }
}

fn Index.best_first(self, take hits: List<Hit>) -> List<Hit> {
  claim is_permutation(result, old hits)
  claim every later in 0..result.size {
    every earlier in 0..later {
      if result[earlier].likeness.kind == result[later].likeness.kind {
        result[earlier].likeness.distance <= result[later].likeness.distance
      }
    }
  }

  hits.sort_by(hit => (hit.likeness.rank(), @entries[Int(hit.id)].name[..]))
  hits
}

// Each is one of `everyone`, and has a guess's label. They repeat nobody, unless `everyone` does.
spec fn are_similar_hits(hits: [Hit], everyone: [Id]) -> Bool {
  (every hit in hits {
    everyone.has(hit.id) and hit.likeness.kind is not :exact | :team
  }) and if everyone.all_distinct(id => id) { hits.all_distinct(hit => hit.id) }
}

// Someone who has matched the typed words before the one at `next`, the latest in `last_part`.
data Candidate { hit: Hit, next: Size = 0, last_part: NamePart = NamePart {} }

// The best that it can be when two typed words match one word of the name. This puts Dana Diaz
// before Dana Smith for "dana d", and Li Lin before Amy Li for "li li".
const reused_part = Likeness { kind: :prefix, distance: 100 }

// Neighboring typed words are also tried as one, so that "wang xiao li" finds Xiaoli Wang. So is
// the whole query, however long.
fn Index.similar_hits(self, everyone: [Id], typed: [Text]) -> List<Hit> {
  claim are_similar_hits(result, everyone)

  var candidates =
    everyone.map(id => Candidate { hit: Hit { id, likeness: Likeness { kind: :same_letters } } })
  for start in 0..typed.size {
    invariant are_guesses(candidates, everyone)

    waiting = without_repeats(candidates.filter(candidate => candidate.next == start))
    if waiting.is_empty() { continue }

    candidates.retain(candidate => candidate.next > start)
    for end in start + 1..typed.size + 1 {
      if end - start > max_joined_words and end - start < typed.size { continue }
      scores = @scores_among(waiting, Word.new(typed[start..end].join("")))
      candidates.append(
        waiting.filter_map(candidate => @advance(Candidate { ..candidate, next: end }, scores))
      )
    }
  }

  var hits = candidates.map(candidate => candidate.hit)
  hits.sort_by(hit => (hit.id, hit.likeness.rank()))
  hits.dedup_by(hit => hit.id)
  hits
}

spec fn are_guesses(candidates: [Candidate], everyone: [Id]) -> Bool {
  every candidate in candidates {
    everyone.has(candidate.hit.id) and candidate.hit.likeness.kind is not :exact | :team
  }
}

// The ways to space a query nearly double with each word. Of those that would go on alike, this
// keeps only the nearest.
fn without_repeats(take candidates: List<Candidate>) -> List<Candidate> {
  claim every kept in result { (old candidates).has(kept) }

  candidates.sort_by(candidate => (candidate.state(), candidate.hit.likeness.distance))
  candidates.dedup_by(candidate => candidate.state())
  candidates
}

// This has all that `advance` chooses the next term by.
fn Candidate.state(self) -> (Id, Int, NamePart) { (@hit.id, Int(@hit.likeness.kind), @last_part) }

// After the first typed word few candidates are left, so only their own words are compared.
fn Index.scores_among(self, candidates: [Candidate], typed: Word) -> List<Likeness?> {
  var is_needed = List.filled(@vocabulary.size, false)
  for candidate in candidates {
    for term in @entries[Int(candidate.hit.id)].terms { is_needed[Int(term.word)] = true }
  }

  List.filled_by(@vocabulary.size, i => {
    if is_needed[i] { likeness.between(typed, @vocabulary[WordId(i)]) } else { none }
  })
}

// Matches one more typed word, given how it scored against each word of the vocabulary.
fn Index.advance(self, candidate: Candidate, scores: [Likeness?]) -> Candidate? {
  claim if result is some(next) {
    next.hit.id == candidate.hit.id
      and (next.hit.likeness.kind is not :exact or candidate.hit.likeness.kind is :exact)
      and (next.hit.likeness.kind is not :team or candidate.hit.likeness.kind is :exact | :team)
  }

  var best: Candidate? = none
  for term in @entries[Int(candidate.hit.id)].terms {
    var total = candidate.hit.likeness.plus(scores[Int(term.word)] else continue)
    if term.part.is_nickname { total = total.plus(Likeness { kind: :nickname }) }
    if term.part.overlaps(candidate.last_part) { total = total.plus(reused_part) }

    if best is some(rival) and rival.hit.likeness.rank() <= total.rank() { continue }
    best = Candidate {
      ..candidate,
      hit: Hit { ..candidate.hit, likeness: total },
      last_part: term.part,
    }
  }

  best
}
