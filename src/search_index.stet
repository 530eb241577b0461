// The words that each person can be found by, worked out once for the whole directory.
part of search

// Many people share a word, so each distinct one is stored, and compared, just once.
pub type Index {
  vocabulary: List<Word>,
  entries: List<Entry>,
  // The words of each team's name.
  teams: List<List<Text>>,
  pub readonly staff: ProofOnly<Directory>,
}
  // Each person in the directory has an entry, with the words of their own name and team.
  claim @entries.size == @staff.people.size
  claim every i in 0..@entries.size { @entries[i].name == names.words(@staff.people[i].name) }
  claim every i in 0..@entries.size { @entries[i].team == names.words(@staff.people[i].team) }
  claim @teams.size == @staff.teams.size
  claim every i in 0..@teams.size { @teams[i] == names.words(@staff.teams[i]) }

type WordId = index of Index.vocabulary

// One person, at the position of their Id. `terms` has all the words that they can be found by.
data Entry { name: List<Text>, team: List<Text>, terms: List<Term> }

// `word` is the words of that part of the name, run together.
data Term { word: WordId, part: NamePart }

// The words of a name or a nickname from `start` up to but not including `end`.
data NamePart { start: Size = 0, end: Size = 0, is_nickname: Bool = false }

NamePart is Ordered

fn NamePart.overlaps(self, other: NamePart) -> Bool {
  @is_nickname == other.is_nickname and @start < other.end and other.start < @end
}

pub fn Index.new(staff: Directory) -> Index {
  claim identical(result.staff, staff)

  var ids = Map<Text, WordId>(), team_words = Map<Text, List<Text>>()
  entries = staff.people.map(person => {
    invariant every team, words in team_words { words == names.words(team) }

    name = names.words(person.name)
    var terms = terms_of(name, edit ids)
    for nickname in person.nicknames {
      terms.append(terms_of(names.words(nickname), edit ids, is_nickname: true))
    }

    // Many people share a team, so its name is reduced to words just once for them.
    team = team_words.get_or_insert_by(person.team, () => names.words(person.team))
    Entry { name, team, terms }
  })

  Index {
    vocabulary: ids.keys().map(text => Word.new(text)),
    entries,
    teams: staff.teams.map(team => names.words(team)),
    staff: proof_only(staff),
  }
}

// Spaces can't be heard, so up to this many neighboring words are also tried as one. That goes for
// a name, as in "van der Berg", and for what's typed, as in "xiao li".
const max_joined_words = 4

// Terms of fewer words come first, so that they win a tie and leave more of the name for the next
// typed word.
fn terms_of(words: [Text], edit ids: Map<Text, WordId>, is_nickname: Bool = false) -> List<Term> {
  var terms = List<Term>()
  for count in 1..=max_joined_words {
    for end in count..=words.size {
      (start, next) = (end - count, WordId(ids.size))
      word = ids.get_or_insert(words[start..end].join(""), next)
      terms.push(Term { word, part: NamePart { start, end, is_nickname } })
    }
  }

  terms
}
