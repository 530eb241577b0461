import ./example_files { Entry, file_of }
import ./screens { Browser, down, has_line, sample, screen_after, up }

test "the list narrows with each key, and says why each person matched" {
  expect screen_after("").contains("Xiao Zhang")
  screen = screen_after("shivawn")
  expect has_line(screen, ["Siobhán O'Connor", "Database Engineer", "Platform", "sounds like"])
  expect not screen.contains("Xiao Zhang")
}

test "on a small screen, the exact match is in view, above the sound-alike" {
  screen = screen_after("shawn", size: each((40, 10), (60, 16), (80, 12)))
  expect has_line(screen, ["Shawn", "exact"]) and has_line(screen, ["Seán", "sounds like"])
  expect not screen.cut_text("exact").0.contains("sounds like")
}

test "on a narrow screen, people with one first name can be told apart" {
  file =
    sample.replace("Priya Raman", "Christopher Adams").replace("Seán Murphy", "Christopher Baker")
  screen = screen_after("christopher", me: "zoe", size: (40, 10), file: file)
  expect screen.contains("Christopher Adams") and screen.contains("Christopher Baker")
}

test "from 40 columns up, the list has room for a name of 16 letters, \"away\" and the match" {
  screen = screen_after("s", size: (each(40..=120), 12))
  expect has_line(screen, ["Siobhán O'Connor", "away", "starts with"])
}

test "Enter does nothing if nobody matches, and Esc clears the search" {
  expect screen_after("plktrsk\r").contains("Nobody matches.")
  expect screen_after("plktrsk\x1b") == screen_after("")
}

test "a user who wasn't named picks themselves first" {
  expect screen_after("", me: "").contains("Who are you?")
  expect screen_after("preeya\r", me: "") == screen_after("")
}

const thursday = "2027-01-07T12:00:00Z"

// Returns the rows of the list, with one space between columns.
fn listed(keys: Str, file: [u8] = sample) -> List<Text> {
  screen_after(keys, at: thursday, file: file)
    .lines()[5..]
    .filter(line => line.starts_with("│"))
    .map(line => line.replace("│", "").words().list().join(" "))
    .filter(row => not row.is_empty())
}

test "a team after a name narrows the list, and Enter opens the first" {
  expect listed("shon sales") == ["Shawn Wright Sales Engineer Sales team"]
  expect screen_after("shon sales\r", at: thursday).contains("╭ Shawn Wright")
  expect listed("shon platform") == ["Seán Murphy Engineer Platform team"]
  expect listed("shon") == [
    "Seán Murphy Engineer Platform sounds like",
    "Shawn Wright Sales Engineer Sales sounds like",
  ]
}

test "a team alone lists its people" {
  expect listed("sales") == [
    "François Lefèvre away Sales Lead Sales team",
    "Joaquín Peña away Account Manager Sales team",
    "Niamh Byrne away Account Manager Sales team",
    "Shawn Wright Sales Engineer Sales team",
  ]
}

test "a team may follow a nickname or a sound" {
  expect listed("bob leadership") == ["Robert Schmidt Head of Customers Leadership team"]
  expect listed("lucky SUPPORT") == ["Lakshmi Iyer Night Support Support team"]
  expect listed("neev sales") == ["Niamh Byrne away Account Manager Sales team"]
}

test "the wrong team, part of one, or one before the name finds nobody" {
  keys = each("neev design", "shon sal", "sales shon")
  expect screen_after(keys, at: thursday).contains("Nobody matches.")
}

fn anns() -> Text {
  people = [
    Entry { id: "lee", name: "Ann Lee", team: "Sales" },
    Entry { id: "berg", name: "Anne Berg", team: "Sales" },
    Entry { id: "wu", name: "Ann Wu", team: "Inside Sales" },
    Entry { id: "roy", name: "Ann Roy", team: "Développement" },
  ]
  file_of(people, "UTC", hours: [], teams: ["Sales", "Inside Sales", "Développement", "Berg Sales"])
}

test "a file's teams are read like names, and the longest counts" {
  expect listed("ann sales", anns()) == ["Ann Lee Sales team", "Anne Berg Sales team"]
  for keys in ["ann inside sales", "inside-sales"] {
    expect listed(keys, anns()) == ["Ann Wu Inside Sa… team"]
  }

  for keys in ["ann developpement", "ANN DÉVELOPPEMENT"] {
    expect listed(keys, anns()) == ["Ann Roy Développe… team"]
  }

  // Nobody is in this team.
  expect screen_after("berg sales", file: anns()).contains("Nobody matches.")
}

test "a team helps me to say who I am" {
  expect screen_after("shon sales\r", me: "", at: thursday)
    == screen_after("", me: "shawn", at: thursday)
}

test "the empty search box says that a team may follow, where all of that fits" {
  columns = each(50..=100)
  team = if columns >= 70 { " (a team may follow)" } else { "" }
  expect screen_after("", me: each("priya", ""), size: (columns, each(10, 24)))
    .contains("Type a name the way it sounds{team}, and press Enter")
}

test "today is read from the user's own clock" {
  evening = "2027-01-06T20:00:00Z"
  expect screen_after("", at: evening).contains("Today, Wed 6 Jan 2027")
  expect screen_after("", me: "xiao", at: evening).contains("Today, Thu 7 Jan 2027")
}

test "the arrows change the day, and t returns to today" {
  expect screen_after("sean\r\x1b[C\x1b[C").contains("Fri 8 Jan 2027")
  expect screen_after("sean\r\x1b[D/").contains("Tue 5 Jan 2027")
  expect screen_after("sean\r\x1b[Dt") == screen_after("sean\r")
  expect screen_after("sean\rd9998-12-31\r\x1b[C").contains("31 Dec 9998")
}

test "a day can be typed, from either page" {
  expect screen_after("sean\rd2027-03-01\r").contains("Mon 1 Mar 2027")
  expect screen_after("se\x042027-03-01\ran\r") == screen_after("sean\rd2027-03-01\r")
  expect screen_after("sean\rd2027-03-01\rd\r") == screen_after("sean\r")
}

test "a day that doesn't exist is refused" {
  expect screen_after("\x042027-02-30\r").contains("That isn't a date")
  expect screen_after("\x042027-02-30\r\x1b") == screen_after("")
}

test "no walk on a screen of any size panics" (choices: List<u8>, columns: u8, rows: u8) {
  keys: List<Str> = ["neev\r", "s", "\r", "c", "m", "d", "t", "/", "\x1b", up, down, "\x1b[C", "\t"]
    + ["n", "a", "p", "\x10", "1", "+", "-", "/linh\rap", "/shawn\rap"]
  var browser = Browser.new(me: "", size: (columns, rows % 50))
  for choice in choices.first_items(20) { _ = browser.press(keys[choice % keys.size]) }
}

test "control characters in the file don't reach the screen" {
  screen = screen_after("", me: "", file: sample.replace("Priya Raman", `Priya \u001b[2JRaman`))
  expect screen.contains("Raman") and not screen.contains("\x1b")
}

test "at 60 columns, d stays beside \"day\"" {
  expect screen_after("neev\r", size: (60, 24)).contains("d day (←→)")
}

// Two spaces only come between hints, so a hint that's split over two rows doesn't join up again.
fn hints_in(lines: [Str]) -> List<Text> {
  lines.join("  ").split_text("  ").map(hint => "{hint.trim()}")
}

test "at any width, the last rows have just the hints that apply, and none is split" {
  page_keys = "escape back  / find  q quit  d day (←→)"
  (keys, usual, extra) = each(
    ("neev\r", "c cover  m manager  s shared  {page_keys}", "n next  a add  p plan"),
    ("soren\r", "c cover  w working  m manager  s shared  {page_keys}", "n next  a add  p plan"),
    ("peggy\r", "{page_keys}", "a add  p plan"),
    ("neev\rd", "escape cancel", ""),
    ("neev\x04", "escape cancel", ""),
    ("neev", "escape clear  ctrl+d day  ctrl+q quit", "ctrl+p plan"),
    ("", "ctrl+d day  ctrl+q quit", "ctrl+p plan"),
  )

  // An extra hint is either in those rows or in the title bar.
  lines = screen_after(keys, size: (each(30..=80), 24)).lines()
  extras = if extra.is_empty() { [] } else { hints_in([extra]) }
  in_title = hints_in(lines[..1]).filter(hint => extras.has(hint))
  expect [1, 2, 3].any(rows => {
    at_foot = hints_in(lines.last_items(rows))
    at_foot.filter(hint => not extras.has(hint)).join("  ") == usual
      and (at_foot.filter(hint => extras.has(hint)) + in_title).sorted() == extras.sorted()
  })
}

test "on a small screen, the extra hints take no row, and the day stays in view" {
  size = (each(40, 41, 45, 50, 60, 79, 80), each(10, 12, 22))
  page = screen_after(each("soren\r", "soren\ra", "soren\rd2027-01-13\ra"), size: size)
  expect page.contains("n next") and page.contains("p plan") and page.contains(" Jan 2027")
  expect page.contains("a add") != page.contains("a drop")
  foot = page.lines().last_items(if size.0 < 80 { 2 } else { 1 })
  expect foot[0].starts_with("c cover")

  search = screen_after("s", size: size)
  expect search.contains("ctrl+p plan") and search.contains("Today, Wed 6 Jan 2027")
  expect search.lines().last_items(1)[0].starts_with("escape clear")
}
