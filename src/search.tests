import random
import ./directory { Person }

fn index_of(people: [Str]) -> Index {
  Index.new(Directory.new(people.map(name => Person { handle: name, name })))
}

fn found(query: Str, people: [Str]) -> Text {
  index_of(people)
    .find(query)
    .map(hit => "{people[Int(hit.id)]} ({hit.likeness.kind.label})")
    .join(", ")
}

test "a whole name comes first, then whole words, then beginnings, then middles" {
  expect found("ann lee", ["Ann Leeson", "Ann Ashlee", "Ann Bo Lee", "Bo Ek", "Ann Lee"])
    == "Ann Lee (exact), Ann Bo Lee (exact), Ann Leeson (starts with), Ann Ashlee (contains)"
}

test "words may come in any order, with or without their accents" {
  expect found("nunez jose", ["José Núñez"]) == "José Núñez (exact)"
  expect found("ZOË", ["Zoe Hall"]) == "Zoe Hall (exact)"
}

test "a free-standing accent counts as an apostrophe, in the file or typed" {
  zed = each("Zed O´Neill", "Zed O'Neill")
  expect found(each("o'neill", "o´neill", "oneill"), ["Al O Neill", zed])
    == "{zed} (exact), Al O Neill (same letters)"
}

test "a hook, a stroke, a dot or a vowel point doesn't hide someone" {
  (name, plain) =
    each(("Мұқан", "Мукан"), ("ज़फ़र", "जफर"), ("ܫܲܪܒܹܠ", "ܫܪܒܠ"), ("Ɦan", "Han"), ("ג׳ורג׳", "ג'ורג'"))
  expect found(plain, [name]) == "{name} (exact)"
  expect found(name, [plain]) == "{plain} (exact)"
}

test "spaces may be added or left out" {
  expect found("vanderberg", ["Els van der Berg"]) == "Els van der Berg (same letters)"
  expect found("o brien", ["Pat O'Brien"]) == "Pat O'Brien (same letters)"
}

test "up to four neighboring words are tried as one, or else the whole query" {
  people = ["Els Vanderberg"]
  expect found("e ls v an der berg", people) == "Els Vanderberg (same letters)"
  expect found("els v an d er berg", people) == "Els Vanderberg (same letters)"

  // This would have the same letters if five words could be one.
  expect found("v an d er berg els", people) == "Els Vanderberg (sounds like)"
}

test "a long query doesn't try each of its spacings in turn" {
  expect found("a ".repeat(200), ["Aa Aaa Ada"]) == "Aa Aaa Ada (same letters)"
}

test "a second word prefers another part of the name" {
  expect found("dana d", ["Dana Abel", "Dana Diaz"]).starts_with("Dana Diaz")
  expect found(each("ana garcia g", "anagarcia g"), ["Ana García Abad", "Ana García Gil"])
    .starts_with("Ana García Gil")
}

test "a word that's typed twice is only exact for those who have it twice" {
  expect found("maria garcia garcia", ["María García López", "María José García García"])
    == "María José García García (exact), María García López (starts with)"
  expect found("li li", ["Amy Li", "Li Lin", "Lili Chen"])
    == "Lili Chen (same letters), Li Lin (starts with), Amy Li (starts with)"
}

test "part of a name that has no spaces is found" {
  expect found("伟", ["王伟", "李娜"]) == "王伟 (contains)"
}

test "with no words typed, everyone is listed by name" {
  hits = index_of(["Zed", "Émile", "Fay", "?"]).find(each("", " - "))
  expect hits.map(hit => Int(hit.id)) == [3, 1, 2, 0]
}

test "well-known nicknames work in both directions, but don't chain" {
  expect found("bob", ["Robert Ek", "Bob Ng", "Rita Li"]) == "Bob Ng (exact), Robert Ek (nickname)"
  expect found("margaret li", ["Peggy Li", "Peggy Ek"]) == "Peggy Li (nickname)"
  expect found("pepe", ["José Paz"]) == "José Paz (nickname)"
  expect found("edward", ["Ted Ek", "Theodore Li"]) == "Ted Ek (nickname)"
}

test "a personal nickname is found after a real name" {
  staff = Directory.new([
    Person { handle: "a", name: "Ada Ek", nicknames: ["Dr. Zigzag"] },
    Person { handle: "b", name: "Zigzag Li" },
  ])
  hits = Index.new(staff).find("zigzag").map(hit => (Int(hit.id), hit.likeness.kind))
  expect hits == [(1, :exact), (0, :nickname)]
  expect Index.new(staff).find("dr ada").map(hit => hit.likeness.kind) == [:nickname]
}

test "a slip of the finger is forgiven" {
  expect found("matrin", ["Martin Ek", "Bo Li"]) == "Martin Ek (spelled like)"
}

test "sound-alikes follow the exact match, nearest first" {
  expect found("shawn", ["Ed Shin", "Seán Daly", "Mark Ek", "Zoe Shawn"])
    == "Zoe Shawn (exact), Seán Daly (sounds like), Ed Shin (sounds like)"
}

test "each typed word may match in its own way" {
  expect found("bill shmit", ["William Schmidt", "William Ek"]) == "William Schmidt (sounds like)"
  expect found("shiv awn", ["Siobhán Daly"]) == "Siobhán Daly (sounds like)"
}

table Part | plain: Str | accented: Str {
  sean     | "Sean"     | "Seán"
  shawn    | "Shawn"    | "Šhawn"
  jon      | "Jon"      | "Jo\u{301}n"
  john     | "John"     | "Jøhn"
  jonas    | "Jonas"    | "Jonáš"
  jack     | "Jack"     | "Jäçk"
  joel     | "Joel"     | "Jo¨el"
}

fn plain(parts: [Part]) -> Text { parts.map(part => part.plain).join(" ") }
fn accented(parts: [Part]) -> Text { parts.map(part => part.accented).join(" ") }

// One word of the name was typed, or both of them in either order.
fn is_named(name: [Part; 2], typed: [Part]) -> Bool {
  [first, second] = typed else return name.has(typed[0])
  name == [first, second] or name == [second, first]
}

test "accents change nothing, and exact matches lead" (
  people: List<[Part; 2]>,
  first: Part,
  second: Part?,
) {
  typed: List<Part> = if second is some(part) { [first, part] } else { [first] }
  (plain_names, accented_names) =
    (people.map(name => plain(name)), people.map(name => accented(name)))
  plain_index = index_of(plain_names.map(name => name[..]))
  hits = plain_index.find(plain(typed))
  expect plain_index.find(accented(typed)) == hits
  expect index_of(accented_names.map(name => name[..])).find(plain(typed)) == hits

  exact_count = people.count(name => is_named(name, typed))
  expect hits.size >= exact_count and Set.of(hits.map(hit => hit.id)).size == hits.size
  for position, hit in hits {
    expect is_named(people[Int(hit.id)], typed) == (position < exact_count)
    expect (hit.likeness.kind is :exact) == (position < exact_count)
  }
}

// Each person is written as "NAME/TEAM".
fn found_in_teams(query: Str, people: [Str], empty_teams: [Text] = []) -> Text {
  members = people.map(person => {
    (name, team) = person.cut('/')
    Person { handle: name, name, team: team else panic("a person has a team") }
  })

  Index.new(Directory.new(members, members.map(person => person.team) + empty_teams))
    .find(query)
    .map(hit => "{members[Int(hit.id)].name} ({hit.likeness.kind.label})")
    .join(", ")
}

test "a team keeps those whom the name would find, in the name's order" {
  people = ["Ed Shin/Sales", "Al Shawn/Design", "Seán Daly/Sales", "Bo Ek/Sales", "Zoe Shawn/Sales"]
  expect found_in_teams("shawn sales", people)
    == "Zoe Shawn (team), Seán Daly (team), Ed Shin (team)"
  expect found_in_teams("sales", people)
    == "Bo Ek (team), Ed Shin (team), Seán Daly (team), Zoe Shawn (team)"
}

test "an extra space doesn't hide a name that's reordered, shortened, a nickname or a guess" {
  people = [
    "Xiaoli Wang/Sales",
    "Minji Kim/Sales",
    "Min Jin Kim/Sales",
    "Robert Delarosa/Sales",
    "José Luis Delacruz/Sales",
  ]
  (query, listed) = each(
    ("kim min ji", "Minji Kim (same letters), Min Jin Kim (starts with)"),
    ("wang xiao li", "Xiaoli Wang (same letters)"),
    ("wang xiao-li", "Xiaoli Wang (same letters)"),
    ("jose de la cruz", "José Luis Delacruz (same letters)"),
    ("bob de la rosa", "Robert Delarosa (nickname)"),
    ("wang shao lee", "Xiaoli Wang (sounds like)"),
    ("wang xiao li sales", "Xiaoli Wang (team)"),
    ("wang de la rosa", ""),
  )
  expect found_in_teams(query, people) == listed
}

test "the guesses from the whole query follow the team, and repeat nobody" {
  people = ["Ann Sails/Design", "Ann Salesby/Sales", "Ann Wu/Sales", "Ann Salesky/Design"]
  expect found_in_teams("ann sales", people)
    == "Ann Salesby (team), Ann Wu (team), Ann Salesky (starts with), Ann Sails (sounds like)"
}

test "an exact name still comes before a team" {
  people = ["Anne Berg/Sales", "Ann Bo Sales/Sales", "Ann Sales/Design"]
  expect found_in_teams("ann sales", people)
    == "Ann Sales (exact), Ann Bo Sales (exact), Anne Berg (team)"
  expect found_in_teams("sales", people)
    == "Ann Bo Sales (exact), Ann Sales (exact), Anne Berg (team)"
}

test "a team is whole words, in order, at the end" {
  query = each("inside sal", "inside sails", "insied sales", "sales inside", "insidesales", "sales")
  expect found_in_teams("ann {query}", ["Ann Wu/Inside Sales"]) == ""
  expect found_in_teams("inside sales ann", ["Ann Wu/Inside Sales"]) == ""
  expect found_in_teams("ann in side sales", ["Ann Wu/Inside Sales"]) == ""
}

test "the team with the most words counts, even if nobody is in it" {
  expect found_in_teams("east sales", ["Al East/Sales"]) == "Al East (team)"
  expect found_in_teams("east sales", ["Al East/Sales", "Bo Ek/East Sales"]) == "Bo Ek (team)"
  expect found_in_teams("east sales", ["Bo Ek/East Sales", "Al East/Sales"]) == "Bo Ek (team)"
  expect found_in_teams("east sales", ["Al East/Sales"], empty_teams: ["East Sales"]) == ""
}

test "teams whose names read the same count as one" {
  expect found_in_teams(each("r&d", "R D "), ["Cy Ek/R&D", "Al Ek/r-d", "Bo Ek/Ř & D"])
    == "Al Ek (team), Bo Ek (team), Cy Ek (team)"
}

test "a team whose name has no words is never typed" {
  query = each("", "?", "jon", "jon ?")
  expect found_in_teams(query, ["John Ek/?", "Jonas Li/Sales"])
    == found(query, ["John Ek", "Jonas Li"])
}

test "the words before a team are only a name" {
  expect found_in_teams("sales sales", ["Al Ek/Sales", "Bo Sales/Sales"]) == "Bo Sales (team)"
}

type Phrase = List<Part> where it.size <= 2

// Names and teams are made of the same few words, so that they often clash. A directory with no
// teams says whom some words would find as a name.
test "a plain model gives the same list, whatever the teams are called" (
  teams: [Phrase; 3],
  people: List<([Part; 2], u8)>,
  name: Phrase,
) {
  members = people.map(((parts, team)) => Person {
    handle: "",
    name: plain(parts),
    team: accented(teams[team % 3]),
  })

  index = Index.new(Directory.new(members, teams.map(team => accented(team))))
  without_teams = Index.new(Directory.new(members))
  for ending in [teams[0], teams[1], []] {
    typed = name + ending
    whole = without_teams.find(plain(typed))
    var expected = copy whole
    starts = List.filled_by(typed.size, at => at)
    if starts.first_where(at => teams.any(team => team == typed[at..])) is some(at) {
      expected = whole.filter(hit => hit.likeness.kind is :exact)
      in_team = without_teams.find(plain(typed[..at]))
        .filter(hit => teams[people[Int(hit.id)].1 % 3] == typed[at..])
        .map(hit => Hit { id: hit.id, likeness: Likeness { kind: :team } })
      for hit in in_team + whole {
        if expected.all(earlier => earlier.id != hit.id) { expected.push(hit) }
      }
    }

    expect index.find(plain(typed)) == expected
  }
}

// The rest of this file compares the search with a model, which writes out every way to space the
// query and tries each in turn.
fn spacings(typed: [Text]) -> List<List<Text>> {
  if typed.is_empty() { return [[]] }

  var all = List<List<Text>>()
  for count in 1..=min(4, typed.size) {
    first: List<Text> = [typed[..count].join("")]
    for rest in spacings(typed[count..]) { all.push(first + rest) }
  }

  all
}

// How the person matches these words, with the spaces just where they are.
fn Index.as_spaced(self, id: Id, words: [Text]) -> Likeness? {
  same = Likeness { kind: :same_letters }
  if @is_exact(id, words) { return same }

  var candidate = Candidate { hit: Hit { id, likeness: same } }
  for text in words {
    word = Word.new(text)
    candidate = try @advance(candidate, @vocabulary.map(known => likeness.between(word, known)))
  }

  candidate.hit.likeness
}

fn Index.model_hits(self, typed: [Text]) -> List<Hit> {
  whole: List<Text> = [typed.join("")]
  tried = spacings(typed) + [whole]
  List
    .filled_by(@entries.size, i => Id(i))
    .filter_map(id => {
      if @is_exact(id, typed) { return @exact_hit(id, typed) }
      best = try tried.filter_map(words => @as_spaced(id, words)).min_by(each => each.rank())
      Hit { id, likeness: best }
    })
    .sorted_by(hit => (hit.likeness.rank(), @entries[Int(hit.id)].name))
}

// Some of these are others run together, so that one query can match a name in several ways.
const written = ["li", "na", "lina", "xiao", "xiaoli", "robert", "delarosa", "rosa"]
const misheard = ["lee", "l", "shao", "bob", "del", "robrt", "laro"]

fn some_words(edit rng: random.Rng, count: Int) -> List<Text> {
  List.filled_by(count, _ => "{written[rng.below(written.size)]}")
}

// Returns some of the name's words in any order, perhaps misheard, with up to four extra spaces.
fn as_heard(edit rng: random.Rng, name: Str) -> List<Text> {
  var words = names.words(name)
  rng.shuffle(edit words)
  words.truncate(1 + rng.below(3))
  if rng.below(2) == 0 {
    words[rng.below(words.size)] = misheard[rng.below(misheard.size)]
  }

  var query = words.join(" ")
  for _ in 0..rng.below(5) { query.insert(rng.below(query.size), " ") }
  names.words(query)
}

test "everyone is listed by the best of all the ways to space the query" {
  var rng = random.new(each(0..200))
  people = List.filled_by(6, i => Person {
    handle: "{i}",
    name: some_words(edit rng, 2 + rng.below(3)).join(" "),
    nicknames: some_words(edit rng, rng.below(2)),
  })

  index = Index.new(Directory.new(people))
  typed = as_heard(edit rng, people[0].name)
  expect index.find(typed.join(" ")) == index.model_hits(typed)
}

test "however a name is split and reordered, its letters find the person" {
  whole = each("Xiaoli Wang", "Li Na Lina", "Ann Bo Ann")
  name = names.words(whole)
  (first, second) = (each(0..name.size), each(0..name.size))
  if first == second { return }

  var query = "{name[first]} {name[second]}"
  cuts = [each(1..query.size), each(1..query.size)]
  for at in cuts.sorted().reversed() { query.insert(at, " ") }
  index = index_of([whole])
  expect index.find(query).map(hit => hit.likeness.kind)
    == [if index.is_exact(Id(0), names.words(query)) { :exact } else { :same_letters }]
}
