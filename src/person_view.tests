import ./example_files { Entry, file_of, january, kim_abroad, person, two_substitutes }
import ./screens { down, has_line, sample, says, screen_after, up }

fn is_page_of(screen: Str, name: Str) -> Bool { has_line(screen, [name, "Reporting line"]) }

test "a page shows the team and the nearest shared manager" {
  screen = screen_after("sean\r")
  expect is_page_of(screen, "Seán Murphy") and has_line(screen, ["Team", "Platform"])
  expect screen.contains("Shared manager  José Núñez")
  expect screen.contains("manager Krzysztof Wałęsa") and screen.contains("team    Nguyễn Thị Linh")
}

test "Enter opens the selected match" {
  expect is_page_of(screen_after("shawn{down}\r"), "Seán Murphy")
}

test "a page says when one of you is above the other" {
  expect screen_after("peggy\r").contains("Shared manager  None (you report up to")
  expect screen_after("priya\r", me: "zoe").contains("Shared manager  José Núñez (Priya Raman")
  expect not screen_after("priya\r").contains("Shared manager")
}

test "the reporting line can be walked up and down" {
  expect is_page_of(screen_after("sean\rm"), "Krzysztof Wałęsa")
  expect is_page_of(screen_after("sean\rmmmmm"), "Margaret Okafor")
  expect is_page_of(screen_after("sean\rs"), "José Núñez")
  expect is_page_of(screen_after("sean\r{up}{up}\r{down}{down}\r"), "Zoë van der Berg")
}

test "Esc retraces the walk, and / starts again" {
  expect screen_after("sean\rmm\x1b\x1b") == screen_after("sean\r")
  expect screen_after("sean\r\r\x1b") == screen_after("sean")
  expect screen_after("sean\rmm/") == screen_after("")
}

test "the chosen row of the reporting line is kept while the plan is open" {
  screen = screen_after("sean\r{up}p\x1b\r")
  expect is_page_of(screen, "Krzysztof Wałęsa") and has_line(screen, ["Known as", "Kris"])
}

test "someone who is away is marked, and their substitutes are followed" {
  expect has_line(screen_after("shivawn"), ["Siobhán", "away"])
  screen = screen_after("shivawn\r")
  expect screen.contains("Away through Fri 15 Jan 2027 (Vacation)")
  expect screen.contains("Also away: Krzysztof Wałęsa")
  expect screen.contains("Ask Nguyễn Thị Linh, who is covering.")
  expect is_page_of(screen_after("shivawn\rc"), "Nguyễn Thị Linh")
}

test "the cover follows the chosen day" {
  expect screen_after("shivawn\r\x1b[C").contains("Ask Krzysztof Wałęsa, who is covering.")
  expect screen_after("shivawn\rd2027-01-09\r").contains("no working hours that day")
  back = screen_after("shivawn\rd2027-01-18\r")
  expect back.contains("Present") and not back.contains("Ask ")
}

test "a circle is reported, and a manager who is away is passed over" {
  screen = screen_after("neev\r")
  expect screen.contains("The substitutes lead in a circle")
  expect screen.contains("Ask Robert Schmidt, the nearest present")
  expect screen_after("neev\rd2027-01-08\r").contains("Ask François Lefèvre, the nearest present")
}

test "a manager is offered if no substitute is named" {
  screen = screen_after("soren\r")
  expect screen.contains("No substitute is named.") and screen.contains("Ask Zoë van der Berg")
}

test "substitutes who are all away are named, and then a manager is offered" {
  screen = screen_after("neev\r", file: sample.replace(`"substitute": "niamh",`, ""))
  expect says(screen, "Every substitute is away: Joaquín Peña Ask Robert Schmidt, the nearest")
}

fn on_monday(keys: Str, file: [u8] = two_substitutes()) -> Text {
  screen_after(keys, at: "2027-01-11T08:00:00Z", file: file)
}

test "when the chain ends with everyone away, a usual substitute who is present is covering" {
  expect says(on_monday("ann\r"), "Also away: Bo Berg Ask Cy Young, who is covering.")
  expect says(on_monday("dee\r"), "Also away: Ann Lee → Bo Berg Ask Cy Young, who is covering.")
  expect is_page_of(on_monday("ann\rc"), "Cy Young")
}

test "a usual substitute isn't suggested if they're away too, or after a circle" {
  all_away = two_substitutes(is_cy_away: true)
  expect says(on_monday("ann\r", all_away), "Every substitute is away: Bo Berg No manager")

  circle = two_substitutes(for_bo: "ann")
  expect says(on_monday("ann\r", circle), "The substitutes lead in a circle")
  expect says(on_monday("ann\r", circle), "No manager is present either.")
}

test "a chain of more than four substitutes is shown by its ends and a count" {
  chain = ["Ann Lee", "Bo Berg", "Cy Young", "Dee Fox", "Ed Shin", "Fay Wu", "Gus Roy"].map(
    name => person(name)
  )
  away = List.filled_by(6, i => {
    Entry { ..chain[i], substitute: chain[i + 1].id, absences: [january(11, 11)] }
  })

  (keys, route) = each(
    ("ann\r", "Bo Berg → 3 others → Fay Wu"),
    ("bo\r", "Cy Young → Dee Fox → Ed Shin → Fay Wu"),
  )
  screen = on_monday(keys, file_of(away + [chain[6], person("Priya")]))
  expect says(screen, "Also away: {route} Ask Gus Roy, who is covering.")
}

test "the reasons of overlapping absences are given once each, in the order that they began" {
  absences = [january(11, 13, "Course"), january(8, 12, "Trip"), january(11, 11, "Course")]
  file = file_of([person("Priya"), Entry { ..person("Ann Lee"), absences }])
  expect says(on_monday("ann\r", file), "Away through Wed 13 Jan 2027 (Trip, Course)")
}

// The sizes include both sides of each change of layout.
fn each_size_from(columns: Int, rows: Int) -> (Int, Int) {
  (each(columns, columns + 7, 79, 80, 120), each(rows..=24))
}

test "from 40x10 up, a page says that someone is away, that there's a circle, and whom to ask" {
  screen = screen_after("neev\r", size: each_size_from(40, 10))
  expect screen.contains("Wed 6 Jan 2027") and screen.contains("Niamh Byrne")
  expect says(screen, "Away through Fri 8 Jan 2027")
  expect says(screen, "The substitutes lead in a circle")
  expect says(screen, "Ask Robert Schmidt, the nearest present manager.")
}

test "long names and notes don't push those out of view" {
  file = sample
    .replace("Trade fair", "Trade fair ".repeat(60))
    .replace("Account Manager", "Account Manager ".repeat(60))
    .replace("Joaquín Peña", "Joaquín Peña ".repeat(20))
    .replace("Robert Schmidt", "Robert Maximilian Schmidt-Wolfeschlegel")
  screen = screen_after("neev\r", size: each_size_from(40, 10), file: file)
  expect says(screen, "Away through Fri 8 Jan 2027")
  expect says(screen, "The substitutes lead in a circle")
  expect says(screen, "Ask Robert Maximilian Schmidt-Wolfeschlegel, the nearest present manager.")
}

test "the warning about a substitute's day off stays in view too" {
  screen = screen_after("shivawn\rd2027-01-09\r", size: each_size_from(40, 10))
  expect says(screen, "Ask Krzysztof Wałęsa, who is covering. They have no working hours that day.")
}

test "from 60x12 up, a page also has the team, the shared manager and the shared hours" {
  size = each_size_from(60, 12)
  away = screen_after("neev\r", size: size)
  expect says(away, "Team Sales Shared manager Margaret Okafor")
    and says(away, "No hours in common.")
  present = screen_after("linh\r", size: size)
  expect says(present, "Present") and says(present, "Team Platform Shared manager José Núñez")
  expect says(present, "Both at work 09:00–12:00 (16:00–19:00 for them)")
}

test "the keys work on a small screen" {
  size = each((40, 10), (60, 16), (80, 12))
  expect screen_after("neev\rc", size: size) == screen_after("robert\r", size: size)
  expect screen_after("neev\r{down}\r", size: size) == screen_after("joaquin\r", size: size)
}

test "when the person to ask isn't working, the page names someone who is" {
  wednesday = screen_after("soren\r")
  expect says(wednesday, "Ask Zoë van der Berg, the nearest present manager.")
  expect says(wednesday, "They have no working hours that day. Working that day: José Núñez.")
  expect wednesday.contains("w working")
  expect is_page_of(screen_after("soren\rw"), "José Núñez")
  expect is_page_of(screen_after("soren\rc"), "Zoë van der Berg")

  thursday = screen_after("soren\r\x1b[C")
  expect says(thursday, "Ask Zoë van der Berg") and not says(thursday, "no working hours")
  expect not says(thursday, "Working that day") and not thursday.contains("w working")
  expect screen_after("soren\r\x1b[Cw") == thursday
}

test "nobody is named if nobody is working" {
  screen = screen_after("shivawn\rd2027-01-09\r")
  expect says(screen, "Ask Krzysztof Wałęsa, who is covering. They have no working hours that day.")
  expect not says(screen, "Working that day") and not screen.contains("w working")
}

// I'm in Los Angeles. Ann is away, and the leave of her substitute in Tokyo begins on Thursday.
fn across_the_pacific(for_ken: Str = "dee", above_ann: Text? = none) -> Text {
  people = [
    person("Me"),
    person("Dee"),
    Entry { ..person("Ann"), substitute: "ken", manager: above_ann, absences: [january(4, 8)] },
    Entry { ..person("Ken"), zone: "Asia/Tokyo", substitute: for_ken, absences: [january(7, 8)] },
  ]
  file_of(people, "America/Los_Angeles")
}

const ask_ken = "Ask Ken, who is covering. They have no working hours that day."

test "a substitute whose leave has begun on their own clock is followed on to their substitute" {
  wednesday = screen_after("ann\r", me: "me", file: across_the_pacific())
  expect says(wednesday, "{ask_ken} Working that day: Dee.")
  tuesday = screen_after("ann\r\x1b[D", me: "me", file: across_the_pacific())
  expect says(tuesday, "Ask Ken, who is covering.") and not says(tuesday, "that day")
}

test "a page says when an absence on another date leaves someone no hours in my day" {
  size = each((80, 24), (40, 10))
  file = kim_abroad("America/Los_Angeles", "Australia/Sydney", 12, 12)
  for (day, sentence) in [
    (11, "No working hours that day: away on their Tue 12 Jan 2027"),
    (12, "Away through Tue 12 Jan 2027 Ask Sam Hill, who is covering."),
    (15, "Not away, but has no working hours that day"),
  ] {
    screen = screen_after("kim\rd2027-01-{day}\r", me: "me", size: size, file: file)
    expect says(screen, sentence) and says(screen, "Not away") == (day == 15)
  }

  westward = kim_abroad("Australia/Sydney", "America/Los_Angeles", 11, 11)
  expect says(
    screen_after("kim\rd2027-01-12\r", me: "me", size: size, file: westward),
    "No working hours that day: away on their Mon 11 Jan 2027",
  )
}

test "whoever is working may be me" {
  screen = screen_after("ann\r", me: "dee", file: across_the_pacific())
  expect says(screen, "{ask_ken} Working that day: Dee (you).")
}

test "substitutes who repeat past someone present lead to a manager, and aren't called a circle" {
  file = across_the_pacific(for_ken: "ann", above_ann: "dee")
  screen = screen_after("ann\r", me: "me", file: file)
  expect says(screen, "{ask_ken} Working that day: Dee.") and not says(screen, "circle")
}

test "who is working gets its room after whom to ask, and before the shared hours" {
  size = each_size_from(40, 10)
  expect says(
    screen_after("soren\r", size: size),
    "They have no working hours that day. Working that day: José Núñez.",
  )

  // At 40x10, the sentence about whom to ask now takes the last of the rows.
  file = sample
    .replace(`"Leave"`, "\"{"Leave ".repeat(60)}\"")
    .replace("Zoë van der Berg", "Zoë Wilhelmina van der Berg-Oosterhuis tot Westerflier")
    .replace("José Núñez", "José María Núñez de Balboa y Fernández")
  screen = screen_after("soren\r", size: size, file: file)
  expect says(screen, "Away through Fri 30 Apr 2027") and says(screen, "No substitute is named.")
  expect says(
    screen,
    "Westerflier, the nearest present manager. They have no working hours that day.",
  )
  if size.1 >= 12 or says(screen, "No hours in common") {
    expect says(screen, "Working that day: José María Núñez de Balboa y Fernández.")
  }
}

fn bo_working(hours: [Text]) -> Text {
  absences = [january(4, 8, "Course"), january(11, 15, "Vacation"), january(19, 22)]
  file_of([person("Priya"), Entry { ..person("Bo"), absences }], "UTC", hours)
}

test "leave that's entered a week at a time lasts until there's a shift to come back to" {
  (hours, through): (List<Text>, Str) = each(
    (["mon-fri 09:00-17:00"], "Fri 15"),
    (["mon-sat 09:00-17:00"], "Fri 8"),
    (["tue-fri 09:00-17:00"], "Fri 22"),
    (["mon-fri 22:00-06:00"], "Fri 15"),
    ([], "Fri 8"),
  )
  expect says(
    screen_after("bo\r", file: bo_working(hours)),
    "Away through {through} Jan 2027 (Course)",
  )
}

test "the days between absences don't become absences" {
  saturday = screen_after("bo\rd2027-01-09\r", file: bo_working(["mon-fri 09:00-17:00"]))
  expect says(saturday, "Not away") and not says(saturday, "Away through")
}

test "at 40 columns, the reporting line says who is away" {
  screen = screen_after("neev\r", size: (40, 24))
  expect has_line(screen, ["│", each("François L", "Niamh Byrn", "Joaquín Pe"), " away"])
}

// Returns the rows inside the reporting line's box, which is the last on the page's right.
fn link_rows(screen: Str) -> List<Text> {
  (_, some(rest)) = screen.cut_text("╭ Reporting l") else return []
  rest.cut_text("╯").0.lines().filter_map(line => {
    parts = line.split_text("│").list()
    if parts.size < 3 { none } else { "{parts[parts.size - 2]}" }
  })
}

test "from 40 columns up, each row of the reporting line has ten characters of its name, and \"away\"" {
  // The second has accents that combine, and each character of the third takes two columns.
  start = each("Maximilian", "e\u{301}".repeat(10), "アレクサンダーグラハ")
  colleagues = List.filled_by(30, i => {
    Entry { id: "{i}", name: "{start}ssen Wolfeschlegel", absences: [january(1, 31)] }
  })

  file = file_of([person("Ann")] + colleagues, "UTC")
  columns = each(40, 41, 50, 59, 60, 61, 67, 68, 69, 70, 79, 80, 92, 93, 120)
  rows = link_rows(screen_after("ann\r", me: "ann", size: (columns, each(14, 24)), file: file))
  expect rows.size > 1 and rows[0].contains("● Ann (you)")
  for row in rows[1..] {
    expect row.contains("team    {start}") and row.contains(" away")
  }
}

test "a narrow page still has room for the contact beside a long reporting line" {
  file = sample.replace(`"team": "Sales"`, `"team": "Platform"`)
  screen = screen_after("linh\r", size: (each(40, 59, 60), 24), file: file)
  expect screen.contains("ext. 2077") and link_rows(screen).size >= 5
}

test "with no room for a row, there's no scrap of the reporting line's box" {
  screen = screen_after("neev\r", size: each((40, 10), (40, 13), (60, 10)))
  expect not screen.contains("Reporting") and not screen.contains("╰")
}

test "at any size, each box that's drawn is whole, and has a row in it" {
  screen = screen_after(each("neev\r", "soren\r", "lakshmi\r"), size: each_size_from(40, 10))
  boxes = screen.count("╭")
  expect screen.count("╰") == boxes and screen.count("╮") == boxes and screen.count("╯") == boxes
  lines = screen.lines()
  for at, line in lines {
    if line.contains("╭") { expect lines[at + 1].contains("│") }
  }

  if screen.contains("Reporting") { expect link_rows(screen).any(row => row.contains("●")) }
}

test "a long reason doesn't take the rows of the team and the shared manager" {
  file = sample.replace("Trade fair", "Trade fair ".repeat(60))
  screen = screen_after("neev\r", size: (each(40, 59, 60, 80), each(11..=20)), file: file)
  expect says(screen, "Team Sales Shared manager Margaret Okafor")
}

test "the example in README.md" {
  expect screen_after("shivawn\r").lines()[1..8] == [
    "╭ Siobhán O'Connor ────────────────────────────╮╭ Reporting line and team ─────╮",
    "│ Away through Fri 15 Jan 2027 (Vacation)      ││manager Margaret Okafor       │",
    "│ Also away: Krzysztof Wałęsa                  ││manager José Núñez            │",
    "│ Ask Nguyễn Thị Linh, who is covering.        ││manager Krzysztof Wałęsa away │",
    "│ ──────────────────────────────────────────── ││      ● Siobhán O'Connor away │",
    "│ Team            Platform                     ││team    Nguyễn Thị Linh       │",
    "│ Shared manager  José Núñez                   ││team    Seán Murphy           │",
  ]
}
