import ./directory { Person }

fn index_of(people: [Str]) -> Index {
  Index.new(Directory.new(people.map(name => Person { handle: name, name })))
}

fn found(query: Str, people: [Str]) -> Text {
  index_of(people)
    .find(query)
    .map(hit => "{people[Int(hit.id)]} ({hit.likeness.kind.label})")
    .join(", ")
}

test "a whole name comes first, then whole words, then beginnings, then middles" {
  expect found("ann lee", ["Ann Leeson", "Ann Ashlee", "Ann Bo Lee", "Bo Ek", "Ann Lee"])
    == "Ann Lee (exact), Ann Bo Lee (exact), Ann Leeson (starts with), Ann Ashlee (contains)"
}

test "words may come in any order, with or without their accents" {
  expect found("nunez jose", ["José Núñez"]) == "José Núñez (exact)"
  expect found("ZOË", ["Zoe Hall"]) == "Zoe Hall (exact)"
}

test "a free-standing accent counts as an apostrophe, in the file or typed" {
  zed = each("Zed O´Neill", "Zed O'Neill")
  expect found(each("o'neill", "o´neill", "oneill"), ["Al O Neill", zed])
    == "{zed} (exact), Al O Neill (same letters)"
}

test "a hook, a stroke, a dot or a vowel point doesn't hide someone" {
  (name, plain) =
    each(("Мұқан", "Мукан"), ("ज़फ़र", "जफर"), ("ܫܲܪܒܹܠ", "ܫܪܒܠ"), ("Ɦan", "Han"), ("ג׳ורג׳", "ג'ורג'"))
  expect found(plain, [name]) == "{name} (exact)"
  expect found(name, [plain]) == "{plain} (exact)"
}

test "spaces may be added or left out" {
  expect found("vanderberg", ["Els van der Berg"]) == "Els van der Berg (same letters)"
  expect found("o brien", ["Pat O'Brien"]) == "Pat O'Brien (same letters)"
}

test "a second word prefers another part of the name" {
  expect found("dana d", ["Dana Abel", "Dana Diaz"]).starts_with("Dana Diaz")
}

test "a word that's typed twice is only exact for those who have it twice" {
  expect found("maria garcia garcia", ["María García López", "María José García García"])
    == "María José García García (exact), María García López (starts with)"
  expect found("li li", ["Amy Li", "Li Lin", "Lili Chen"])
    == "Lili Chen (same letters), Li Lin (starts with), Amy Li (starts with)"
}

test "part of a name that has no spaces is found" {
  expect found("伟", ["王伟", "李娜"]) == "王伟 (contains)"
}

test "with no words typed, everyone is listed by name" {
  hits = index_of(["Zed", "Émile", "Fay", "?"]).find(each("", " - "))
  expect hits.map(hit => Int(hit.id)) == [3, 1, 2, 0]
}

test "well-known nicknames work in both directions, but don't chain" {
  expect found("bob", ["Robert Ek", "Bob Ng", "Rita Li"]) == "Bob Ng (exact), Robert Ek (nickname)"
  expect found("margaret li", ["Peggy Li", "Peggy Ek"]) == "Peggy Li (nickname)"
  expect found("pepe", ["José Paz"]) == "José Paz (nickname)"
  expect found("edward", ["Ted Ek", "Theodore Li"]) == "Ted Ek (nickname)"
}

test "a personal nickname is found after a real name" {
  staff = Directory.new([
    Person { handle: "a", name: "Ada Ek", nicknames: ["Dr. Zigzag"] },
    Person { handle: "b", name: "Zigzag Li" },
  ])
  hits = Index.new(staff).find("zigzag").map(hit => (Int(hit.id), hit.likeness.kind))
  expect hits == [(1, :exact), (0, :nickname)]
  expect Index.new(staff).find("dr ada").map(hit => hit.likeness.kind) == [:nickname]
}

test "a slip of the finger is forgiven" {
  expect found("matrin", ["Martin Ek", "Bo Li"]) == "Martin Ek (spelled like)"
}

test "sound-alikes follow the exact match, nearest first" {
  expect found("shawn", ["Ed Shin", "Seán Daly", "Mark Ek", "Zoe Shawn"])
    == "Zoe Shawn (exact), Seán Daly (sounds like), Ed Shin (sounds like)"
}

test "each typed word may match in its own way" {
  expect found("bill shmit", ["William Schmidt", "William Ek"]) == "William Schmidt (sounds like)"
  expect found("shiv awn", ["Siobhán Daly"]) == "Siobhán Daly (sounds like)"
}

table Part | plain: Str | accented: Str {
  sean     | "Sean"     | "Seán"
  shawn    | "Shawn"    | "Šhawn"
  jon      | "Jon"      | "Jo\u{301}n"
  john     | "John"     | "Jøhn"
  jonas    | "Jonas"    | "Jonáš"
  jack     | "Jack"     | "Jäçk"
  joel     | "Joel"     | "Jo¨el"
}

fn plain(parts: [Part]) -> Text { parts.map(part => part.plain).join(" ") }
fn accented(parts: [Part]) -> Text { parts.map(part => part.accented).join(" ") }

// One word of the name was typed, or both of them in either order.
fn is_named(name: [Part; 2], typed: [Part]) -> Bool {
  [first, second] = typed else return name.has(typed[0])
  name == [first, second] or name == [second, first]
}

test "accents change nothing, and exact matches lead" (
  people: List<[Part; 2]>,
  first: Part,
  second: Part?,
) {
  typed: List<Part> = if second is some(part) { [first, part] } else { [first] }
  (plain_names, accented_names) =
    (people.map(name => plain(name)), people.map(name => accented(name)))
  plain_index = index_of(plain_names.map(name => name[..]))
  hits = plain_index.find(plain(typed))
  expect plain_index.find(accented(typed)) == hits
  expect index_of(accented_names.map(name => name[..])).find(plain(typed)) == hits

  exact_count = people.count(name => is_named(name, typed))
  expect hits.size >= exact_count and Set.of(hits.map(hit => hit.id)).size == hits.size
  for position, hit in hits {
    expect is_named(people[Int(hit.id)], typed) == (position < exact_count)
    expect (hit.likeness.kind is :exact) == (position < exact_count)
  }
}
