// Guesses whom some words might mean, by walking through the ways to space them.
part of search

// Each is one of `everyone`, and has a guess's label. They repeat nobody, unless `everyone` does.
spec fn are_similar_hits(hits: [Hit], everyone: [Id]) -> Bool {
  (every hit in hits {
    everyone.has(hit.id) and hit.likeness.kind is not :exact | :team
  }) and if everyone.all_distinct(id => id) { hits.all_distinct(hit => hit.id) }
}

// Someone who has matched the typed words before the one at `next`, the latest in `last_part`.
data Candidate { hit: Hit, next: Size = 0, last_part: NamePart = NamePart {} }

// The best that it can be when two typed words match one word of the name. This puts Dana Diaz
// before Dana Smith for "dana d", and Li Lin before Amy Li for "li li".
const reused_part = Likeness { kind: :prefix, distance: 100 }

// Neighboring typed words are also tried as one, so that "wang xiao li" finds Xiaoli Wang. So is
// the whole query, however long.
fn Index.similar_hits(self, everyone: [Id], typed: [Text]) -> List<Hit> {
  claim are_similar_hits(result, everyone)

  var candidates =
    everyone.map(id => Candidate { hit: Hit { id, likeness: Likeness { kind: :same_letters } } })
  for start in 0..typed.size {
    invariant are_guesses(candidates, everyone)

    waiting = without_repeats(candidates.filter(candidate => candidate.next == start))
    if waiting.is_empty() { continue }

    candidates.retain(candidate => candidate.next > start)
    for end in start + 1..typed.size + 1 {
      if end - start > max_joined_words and end - start < typed.size { continue }
      scores = @scores_among(waiting, Word.new(typed[start..end].join("")))
      candidates.append(
        waiting.filter_map(candidate => @advance(Candidate { ..candidate, next: end }, scores))
      )
    }
  }

  var hits = candidates.map(candidate => candidate.hit)
  hits.sort_by(hit => (hit.id, hit.likeness.rank()))
  hits.dedup_by(hit => hit.id)
  hits
}

spec fn are_guesses(candidates: [Candidate], everyone: [Id]) -> Bool {
  every candidate in candidates {
    everyone.has(candidate.hit.id) and candidate.hit.likeness.kind is not :exact | :team
  }
}

// The ways to space a query nearly double with each word. Of those that would go on alike, this
// keeps only the nearest.
fn without_repeats(take candidates: List<Candidate>) -> List<Candidate> {
  claim every kept in result { (old candidates).has(kept) }

  candidates.sort_by(candidate => (candidate.state(), candidate.hit.likeness.distance))
  candidates.dedup_by(candidate => candidate.state())
  candidates
}

// This has all that `advance` chooses the next term by.
fn Candidate.state(self) -> (Id, Int, NamePart) { (@hit.id, Int(@hit.likeness.kind), @last_part) }

// After the first typed word few candidates are left, so only their own words are compared.
fn Index.scores_among(self, candidates: [Candidate], typed: Word) -> List<Likeness?> {
  var is_needed = List.filled(@vocabulary.size, false)
  for candidate in candidates {
    for term in @entries[Int(candidate.hit.id)].terms { is_needed[Int(term.word)] = true }
  }

  List.filled_by(@vocabulary.size, i => {
    if is_needed[i] { likeness.between(typed, @vocabulary[WordId(i)]) } else { none }
  })
}

// Matches one more typed word, given how it scored against each word of the vocabulary.
fn Index.advance(self, candidate: Candidate, scores: [Likeness?]) -> Candidate? {
  claim if result is some(next) {
    next.hit.id == candidate.hit.id
      and (next.hit.likeness.kind is not :exact or candidate.hit.likeness.kind is :exact)
      and (next.hit.likeness.kind is not :team or candidate.hit.likeness.kind is :exact | :team)
  }

  var best: Candidate? = none
  for term in @entries[Int(candidate.hit.id)].terms {
    var total = candidate.hit.likeness.plus(scores[Int(term.word)] else continue)
    if term.part.is_nickname { total = total.plus(Likeness { kind: :nickname }) }
    if term.part.overlaps(candidate.last_part) { total = total.plus(reused_part) }

    if best is some(rival) and rival.hit.likeness.rank() <= total.rank() { continue }
    best = Candidate {
      ..candidate,
      hit: Hit { ..candidate.hit, likeness: total },
      last_part: term.part,
    }
  }

  best
}
