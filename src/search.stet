// Finds people by name, with the best matches first.
import ./directory { Directory, Id }
import ./likeness { Likeness, Word }
import ./names

pub data Hit { id: Id, likeness: Likeness }

// Many people share a word, so each distinct one is stored, and compared, just once.
pub type Index { vocabulary: List<Word>, entries: List<Entry> }

type WordId = index of Index.vocabulary

// One person, at the position of their Id. `terms` has all the words that they can be found by.
data Entry { name: List<Text>, terms: List<Term> }

// `part` says at which word of the name this term begins.
data Term { word: WordId, part: Size, is_nickname: Bool }

pub fn Index.new(staff: Directory) -> Index {
  var ids = Map<Text, WordId>()
  entries = staff.people.map(person => {
    name = names.words(person.name)
    var terms = terms_of(name, edit ids)
    for nickname in person.nicknames {
      terms.append(terms_of(names.words(nickname), edit ids, is_nickname: true))
    }

    Entry { name, terms }
  })

  Index { vocabulary: ids.keys().map(text => Word.new(text)), entries }
}

const max_joined_words = 4

// Spaces can't be heard, so "van der Berg" is also known as "vanderberg".
fn terms_of(words: [Text], edit ids: Map<Text, WordId>, is_nickname: Bool = false) -> List<Term> {
  var terms = List<Term>()
  for part in 0..words.size {
    var joined = ""
    for word in words[part..].first_items(max_joined_words) {
      joined.add(word)
      next = WordId(ids.size)
      terms.push(Term { word: ids.get_or_insert(joined, next), part, is_nickname })
    }
  }

  terms
}

// Something was typed, and each word of it is a whole word of the person's name.
pub spec fn is_exact_match(index: Index, id: Id, typed: [Text]) -> Bool {
  typed.size > 0
    and Int(id) < index.entries.size
    and every word in typed { index.entries[Int(id)].name.has(word) }
}

// If no words were typed, this lists everyone.
pub fn Index.find(self, query: Str) -> List<Hit> {
  // **Exact first.** No exact match is left out, and none comes after another kind of match.
  spec words = names.words(query)
  claim every i in 0..@entries.size {
    if is_exact_match(self, Id(i), words) {
      any hit in result { hit.id == Id(i) }
    }
  }

  claim every later in 0..result.size {
    if is_exact_match(self, result[later].id, words) {
      every earlier in 0..later { is_exact_match(self, result[earlier].id, words) }
    }
  }

  typed = names.words(query)
  everyone = List.filled_by(@entries.size, i => Id(i))
  exact = everyone.filter(id => @is_exact(id, typed)).map(id => @exact_hit(id, typed))
  similar = @similar_hits(everyone, typed).filter(hit => not @is_exact(hit.id, typed))
  @best_first(exact) + @best_first(similar)
}

fn Index.is_exact(self, id: Id, typed: [Text]) -> Bool {
  not typed.is_empty() and typed.all(word => @entries[Int(id)].name.has(word))
}

// The whole name, in order, beats a part of a longer one.
fn Index.exact_hit(self, id: Id, typed: [Text]) -> Hit {
  distance = if @entries[Int(id)].name == typed { 0 } else { 1 }
  Hit { id, likeness: Likeness { kind: :exact, distance } }
}

fn Index.best_first(self, take hits: List<Hit>) -> List<Hit> {
  hits.sort_by(hit => (hit.likeness.rank(), @entries[Int(hit.id)].name[..]))
  hits
}

// The typed words are tried apart and run together, so that "mc donald" finds McDonald.
fn Index.similar_hits(self, everyone: [Id], typed: [Text]) -> List<Hit> {
  var hits = @matching_every_word(everyone, typed)
  if typed.size > 1 {
    hits.append(@matching_every_word(everyone, [typed.join("")]))
    hits.sort_by(hit => (hit.id, hit.likeness.rank()))
    hits.dedup_by(hit => hit.id)
  }

  hits
}

// Someone who has matched the typed words so far, the latest of them at `last_part` of their name.
data Candidate { hit: Hit, last_part: Size? = none }

// This puts Dana Diaz before Dana Smith for "dana d".
const reused_part_distance = 100

fn Index.matching_every_word(self, everyone: [Id], typed: [Text]) -> List<Hit> {
  var candidates =
    everyone.map(id => Candidate { hit: Hit { id, likeness: Likeness { kind: :same_letters } } })
  for text in typed {
    if candidates.is_empty() { break }
    word = Word.new(text)
    scores = @vocabulary.map(known => likeness.between(word, known))
    candidates = candidates.filter_map(candidate => @advance(candidate, scores))
  }

  candidates.map(candidate => candidate.hit)
}

// Matches one more typed word, given how it scored against each word of the vocabulary.
fn Index.advance(self, candidate: Candidate, scores: [Likeness?]) -> Candidate? {
  var best: Candidate? = none
  for term in @entries[Int(candidate.hit.id)].terms {
    var total = candidate.hit.likeness.plus(scores[Int(term.word)] else continue)
    if term.is_nickname { total = total.plus(Likeness { kind: :nickname }) }
    if candidate.last_part == some(term.part) { total.distance += reused_part_distance }
    if best is some(rival) and rival.hit.likeness.rank() <= total.rank() { continue }
    best = Candidate { hit: Hit { id: candidate.hit.id, likeness: total }, last_part: term.part }
  }

  best
}
