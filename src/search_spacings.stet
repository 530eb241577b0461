// Guesses whom some words might mean, by walking through the ways to space them.
part of search

// Someone who has matched the first few typed words, the latest of them in `last_part`.
data Candidate { hit: Hit, last_part: NamePart = NamePart {} }

// The best that it can be when two typed words match one word of the name. This puts Dana Diaz
// before Dana Smith for "dana d", and Li Lin before Amy Li for "li li".
const reused_part = Likeness { kind: :prefix, distance: 100 }

// Gives each person's best match of all the typed words, however they're spaced.
fn Index.similar_hits(self, everyone: [Id], typed: [Text]) -> List<Hit> {
  claim every hit in result { is_guess(hit, everyone) }
  claim result.all_distinct(hit => hit.id)

  // `matched[n]` has those who have matched just the first n words. Everyone has matched none.
  var matched = List.filled(typed.size + 1, List<Candidate>())
  matched[0] =
    everyone.map(id => Candidate { hit: Hit { id, likeness: Likeness { kind: :same_letters } } })
  for start in 0..typed.size {
    invariant every candidates in matched {
      every candidate in candidates { is_guess(candidate.hit, everyone) }
    }

    waiting = without_repeats(replace(edit matched[start], []))
    if waiting.is_empty() { continue }

    for end in joined_ends(start, typed.size) {
      scores = @scores_among(waiting, Word.new(typed[start..end].join("")))
      matched[end].append(waiting.filter_map(candidate => @advance(candidate, scores)))
    }
  }

  var hits = matched[typed.size].map(candidate => candidate.hit)
  hits.sort_by(hit => (hit.id, hit.likeness.rank()))
  hits.dedup_by(hit => hit.id)
  hits
}

// Returns where each run of typed words ends that's tried as one word from `start`. So "wang xiao
// li" finds Xiaoli Wang.
fn joined_ends(start: Size, word_count: Size) -> List<Int> {
  var ends = List.filled_by(min(max_joined_words, word_count - start), i => start + i + 1)

  // The whole query is tried as one too, however long it is.
  if start == 0 { ends.push_unique(word_count) }
  ends
}

// The ways to space a query nearly double with each word. Of those that would go on alike, this
// keeps only the nearest.
fn without_repeats(take candidates: List<Candidate>) -> List<Candidate> {
  claim every kept in result { (old candidates).has(kept) }

  candidates.sort_by(candidate => (candidate.state(), candidate.hit.likeness.distance))
  candidates.dedup_by(candidate => candidate.state())
  candidates
}

// This has all that `advance` chooses the next term by.
fn Candidate.state(self) -> (Id, Int, NamePart) { (@hit.id, Int(@hit.likeness.kind), @last_part) }

// After the first typed word few candidates are left, so only their own words are compared.
fn Index.scores_among(self, candidates: [Candidate], typed: Word) -> List<Likeness?> {
  var is_needed = List.filled(@vocabulary.size, false)
  for candidate in candidates {
    for term in @entries[Int(candidate.hit.id)].terms { is_needed[Int(term.word)] = true }
  }

  List.filled_by(@vocabulary.size, i => {
    if is_needed[i] { likeness.between(typed, @vocabulary[WordId(i)]) } else { none }
  })
}

// Matches one more typed word, given how it scored against each word of the vocabulary.
fn Index.advance(self, candidate: Candidate, scores: [Likeness?]) -> Candidate? {
  claim if result is some(next) {
    next.hit.id == candidate.hit.id
      and (next.hit.likeness.kind is not :exact or candidate.hit.likeness.kind is :exact)
      and (next.hit.likeness.kind is not :team or candidate.hit.likeness.kind is :exact | :team)
  }

  var best: Candidate? = none
  for term in @entries[Int(candidate.hit.id)].terms {
    var total = candidate.hit.likeness.plus(scores[Int(term.word)] else continue)
    if term.part.is_nickname { total = total.plus(Likeness { kind: :nickname }) }
    if term.part.overlaps(candidate.last_part) { total = total.plus(reused_part) }

    if best is some(rival) and rival.hit.likeness.rank() <= total.rank() { continue }
    best = Candidate { hit: Hit { ..candidate.hit, likeness: total }, last_part: term.part }
  }

  best
}
