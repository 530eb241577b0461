# Staff Directory Browser

You heard a colleague's name on a call, and have no idea how to spell it. This full-screen terminal program finds them by how the name sounds. It shows their team, the manager and the working hours that you share, and who is covering if they're away. It can also find a time for a call across time zones.

## Finding someone

Build the program, and open the sample directory as Priya:

    stet build
    tmp/main sample.json --me priya --day 2027-01-06

Type `shivawn`, which finds Siobhán O'Connor, and press Enter. She is away, and so is her substitute, so her page says whom to ask:

    ╭ Siobhán O'Connor ────────────────────────────╮╭ Reporting line and team ─────╮
    │ Away through Fri 15 Jan 2027 (Vacation)      ││manager Margaret Okafor       │
    │ Also away: Krzysztof Wałęsa                  ││manager José Núñez            │
    │ Ask Nguyễn Thị Linh, who is covering.        ││manager Krzysztof Wałęsa away │
    │ ──────────────────────────────────────────── ││      ● Siobhán O'Connor away │
    │ Team            Platform                     ││team    Nguyễn Thị Linh       │
    │ Shared manager  José Núñez                   ││team    Seán Murphy           │

Press `/` to search again, or `q` to quit. You could also try `bob shmit`, `win`, `neev` (her substitutes lead in a circle) or `soren` (his cover has the day off, so someone who is working is named). Without `--me`, the program first asks who you are. Without `--day`, it shows today.

| Where | Keys |
|-|-|
| The search | Type a name, a team, or a name and then a team. ↑ ↓ choose, Enter opens, Esc clears, Ctrl-D asks for a day, Ctrl-P opens the plan, Ctrl-Q quits |
| A person | ↑ ↓ and Enter walk the reporting line and team. `m` opens their manager, `s` the manager you share, `c` whoever is covering, `w` whoever is working if the cover isn't |
| | ← → change the day, `d` asks for one, `t` is today. Esc goes back, `/` searches again, `q` quits |
| | `n` goes to the next day with shared hours, if this one has none. `a` adds them to the call or takes them off, and `p` opens the plan |
| The plan | ↑ ↓ choose a time, `1` to `8` take a colleague off, `+` and `-` change the length, `c` lets cover stand in. The day's keys, Esc, `/` and `q` work as on a person's page |

Matches are listed in this order: exact, team, the same letters with other spaces, nickname, beginning, sound, typo, and the middle of a word. Up to four neighboring words are also tried as one, so `wang xiao li` would find a Xiaoli Wang. Sounds are guessed by rules, and only for names in the Latin alphabet. If they miss a name, add how it sounds to that person's `nicknames`.

A person's page has a timeline of your day. Each cell is half an hour, or longer if the day wouldn't fit: ░ means that one of you is at work for some of it, and █ that both are at once. A screen of under 22 rows, or 23 if the hints take two, leaves the timeline out.

## Finding "Shawn in Sales"

`shon` finds both Seán Murphy and Shawn Wright. End the query with a team's whole name to narrow it down: `shon sales` finds just Shawn, and the Match column says "team". `sales` alone lists that whole team. This also works when you're asked who you are.

## Finding a time for a call

Start as above, open `shivawn` and press `a`. Press `/`, open `jose`, and press `a` and then `p`. Siobhán is on vacation, so the first time is on Mon 18 Jan. Press `c` to let her cover stand in, and ↓ to choose the second time:

    30 minutes · Cover may stand in: on
    Times, on your clock
    Wed 6 Jan 2027 09:00–12:00
    Thu 7 Jan 2027 09:00–13:00
    Thu 7 Jan 2027 14:30–16:00
    Fri 8 Jan 2027 09:00–13:00
    Mon 11 Jan 2027 09:00–13:00
    Colleagues, on their own clocks
    1 Krzysztof Wałęsa for Siobhán O'Connor  Thu 10:00–14:00
    2 José Núñez                             Thu 10:00–14:00

These are the first five stretches, in the 365 days from the chosen one, in which you and up to eight colleagues are all at work for long enough. They're on your clock, and today's begin at the next quarter hour. If there are none, as for `linh` and `shawn`, the plan gives the first time without each colleague.

## Cover across time zones

Cover goes by the chosen date, and not by the colleague's own clock. Say that you're in Los Angeles, and Kim in Sydney is absent on Tuesday, which is your Monday afternoon. On Monday her page says "No working hours that day: away on their Tue 12 Jan 2027", but it suggests nobody, and nobody stands in for her. On Tuesday it says that she's away and whom to ask, though she's back by your afternoon. The plan does have her attend then, since nobody stands in for a colleague who is working her usual hours in your day.

## The file

The directory is a JSON file, which the program only reads. Here is a small one, and sample.json is a larger example.

    {
      "zone": "Europe/London",
      "hours": ["mon-fri 09:00-17:00"],
      "teams": ["Sales"],
      "people": [
        {"id": "ann", "name": "Ann Lee", "team": "Sales"},
        {"id": "bo", "name": "Bo Åberg", "team": "Sales", "manager": "ann",
         "title": "Seller", "contact": "ext. 12", "nicknames": ["Bosse"],
         "zone": "Europe/Stockholm", "hours": ["mon,wed 08:00-12:00", "fri 22:00-06:00"],
         "substitute": "ann",
         "absences": [{"from": "2027-07-05", "to": "2027-07-30", "reason": "Vacation"}]}
      ]
    }

Hours are on the 24-hour clock, and an end before the start is on the next day. But if both are from 1:00 to 12:59, as in "9:00-5:00" or "09:00-05:00", the file is refused. A shift that really is so long can be written as two, such as "mon 09:00-24:00" and "tue 00:00-05:00", each of which belongs to its own date. "1:00-5:00" means the night, so for the afternoon write "13:00-17:00".

A person needs only `id`, `name` and `team`. The `zone` and `hours` at the top apply to those who have none of their own. An absence includes both its dates, and may have a `substitute` that replaces the usual one. If the substitutes then run out with everyone away, the usual ones are tried before a manager.

## Limits

- The zones `EST` and `MST` have no summer time, so name a city, as in `America/New_York`.
- You never stand in for a colleague, so the plan waits for someone whom you cover to come back.
- Who you are lasts until you quit. If you picked the wrong person, start the program again.

## What's proved, and what's only tested

`stet prove` shows that the rules below hold for any directory, whenever the program gives an answer, even one that it remembers from an earlier key. `stet prove --list-claims` gives their exact terms, and `stet test --scripts` runs the tests.

**The search.** It's proved that everyone whose name has all the typed words is found, is labeled exact and comes before everyone else, and that nobody is listed twice. Those labeled "team" are in the team that you typed, and nobody in it whom the words before it would find is left out. Reducing names to plain words is only tested, and so is the rule that accents never prevent a match. So is matching by sound, nickname, typo or other spaces, and the order of those matches.

**Cover.** It's proved that the person to ask has no absence on the chosen date. They're the first present substitute in the chain. If the chain ends with everyone away, they're the first present usual substitute, and failing that, or after a real circle, the nearest present manager. Whoever is "Working that day" isn't away and has hours in your day. Nobody has a shift to come back to before their "Away through" date.

**Managers.** It's proved that a circle of managers is always caught, that the shared manager is the nearest one above you both, and that a page lists the person's whole team. The reporting line in that list is only tested.

**Hours.** It's proved that the shared hours are exactly those when you're both at work, and that "Next" names the first of the following 365 days that has any. The proof counts the shifts that begin within three days of yours, and reads the clocks in the years 1 to 9997. That no other shift can reach your day is only tested, as is a time that the clocks skip. The time zones' rules are built in, and taken on trust.

**The plan.** It's proved that everyone who would attend is at work throughout each time, that it's long enough, and that no time is skipped or cut short. A stand-in is never away, and never replaces a colleague who is working their usual hours. It's only tested that the plan begins when it should, and that an absent colleague is replaced when they should be, by the person whom their page says to ask. A mistake in either could hide a time that would suit.

**Everything else is only tested,** including reading the file, handling the keys, wording the answers and fitting them on a small screen. Many of the tests compare the program with a plain model, on generated directories. It isn't proved that the program never panics.

The scripts in test/ browse 100,000 people. Measured by hand, that many load in under a second, and a search takes about 30 ms a key, or several times that with long names, many words or a team. A page or a plan takes about half a second if its cover runs through all of them.
