# Staff Directory Browser

A full-screen terminal program that finds colleagues by how their names sound, walks the reporting lines, shows who is covering for anyone away, and finds a time for a call.

    stet build
    tmp/main sample.json --me priya --day 2027-01-06

Try `shivawn` (her substitute is away too), `neev` (a circle of substitutes), `soren` (his cover has the day off, so someone who is working is named), `bob shmit` or `win`, and press Enter. Without `--me`, it first asks who you are. Without `--day`, it shows today.

| Where | Keys |
|-|-|
| The search | Type a name, a team, or a name and then a team. ↑ ↓ choose, Enter opens, Esc clears, Ctrl-D asks for a day, Ctrl-P opens the plan, Ctrl-Q quits |
| A person | ↑ ↓ and Enter walk the reporting line and team. `m` opens their manager, `s` the manager you share, `c` whoever is covering, `w` whoever is working if the cover isn't |
| | ← → change the day, `d` asks for one, `t` is today. Esc goes back, `/` searches again, `q` quits |
| | `n` goes to the next day with shared hours, if this one has none. `a` adds them to the call or takes them off, and `p` opens the plan |
| The plan | ↑ ↓ choose a time, `1` to `8` take a colleague off, `+` and `-` change the length, `c` lets cover stand in. The day's keys, Esc, `/` and `q` work as on a person's page |

Matches are listed in this order: exact, team, the same letters with other spaces, nickname, beginning, sound, typo, and the middle of a word. Up to four neighboring words are also tried as one, so `wang xiao li` finds Xiaoli Wang. On the timeline, each cell is half an hour, or longer if the day wouldn't fit: ░ means that one of you is at work for some of it, and █ that both are at once. A screen of under 22 rows, or 23 if the hints take two, leaves the timeline out.

## Finding "Shawn in Sales"

`shon` finds both Seán Murphy and Shawn Wright. End the query with a team's whole name to narrow it down: `shon sales` finds just Shawn, and the Match column says "team". `sales` alone lists that whole team. This also works when you're asked who you are.

## Finding a time for a call

Start as above, open `shivawn` and press `a`. Press `/`, open `jose`, and press `a` and then `p`. Siobhán is on vacation, so the first time is on Mon 18 Jan. Press `c` to let her cover stand in, and ↓ to choose the second time:

    30 minutes · Cover may stand in: on
    Times, on your clock
    Wed 6 Jan 2027 09:00–12:00
    Thu 7 Jan 2027 09:00–13:00
    Thu 7 Jan 2027 14:30–16:00
    Fri 8 Jan 2027 09:00–13:00
    Mon 11 Jan 2027 09:00–13:00
    Colleagues, on their own clocks
    1 Krzysztof Wałęsa for Siobhán O'Connor  Thu 10:00–14:00
    2 José Núñez                             Thu 10:00–14:00

These are the first five stretches, in the 365 days from the chosen one, in which you and up to eight colleagues are all at work for long enough. They're on your clock, and today's begin at the next quarter hour. If there are none, as for `linh` and `shawn`, the plan gives the first time without each colleague.

## Cover across time zones

Cover goes by the chosen date, and not by the colleague's own clock. Say that you're in Los Angeles, and Kim in Sydney is absent on Tuesday, which is your Monday afternoon. On Monday her page says "No working hours that day: away on their Tue 12 Jan 2027", but it suggests nobody, and nobody stands in for her. On Tuesday it says that she's away and whom to ask, though she's back by your afternoon. The plan does have her attend then, since nobody stands in for a colleague who is working her usual hours in your day.

## The file

It's JSON, and is only read. sample.json is a larger example.

    {
      "zone": "Europe/London",
      "hours": ["mon-fri 09:00-17:00"],
      "teams": ["Sales"],
      "people": [
        {"id": "ann", "name": "Ann Lee", "team": "Sales"},
        {"id": "bo", "name": "Bo Åberg", "team": "Sales", "manager": "ann",
         "title": "Seller", "contact": "ext. 12", "nicknames": ["Bosse"],
         "zone": "Europe/Stockholm", "hours": ["mon,wed 08:00-12:00", "fri 22:00-06:00"],
         "substitute": "ann",
         "absences": [{"from": "2027-07-05", "to": "2027-07-30", "reason": "Vacation"}]}
      ]
    }

Hours are on the 24-hour clock, and an end before the start is on the next day. But if both are from 1:00 to 12:59, as in "9:00-5:00" or "09:00-05:00", the file is refused. A shift that really is so long can be written as two, such as "mon 09:00-24:00" and "tue 00:00-05:00", each of which belongs to its own date. "1:00-5:00" means the night, so for the afternoon write "13:00-17:00".

A person needs only `id`, `name` and `team`. The `zone` and `hours` at the top apply to those who have none of their own. An absence includes both its dates, and may have a `substitute` that replaces the usual one. If the substitutes then run out with everyone away, the usual ones are tried before a manager.

## Limits

- The zones `EST` and `MST` have no summer time, so name a city, as in `America/New_York`.
- You never stand in for a colleague, so the plan waits for someone whom you cover to come back.
- Who you are lasts until you quit. If you picked the wrong person, start the program again.

## What's proved

These hold for any directory, whenever the program gives an answer, even one that it remembers from an earlier key. Reading the file, handling the keys and putting the answers on the screen are only tested.

**Search**
- Everyone in the directory whose name has all the typed words is found, and is listed before everyone else. A word that's typed twice has to be there twice. Those whose whole name was typed, in order, lead.
- Just those people are labeled exact, and nobody is listed twice.
- If the query ends with several teams' whole names, the one with the most words counts. If it ends with none, it's searched as a name alone.
- Everyone labeled "team" is in that team, and would be found by the words before it. Everyone in it whom those words would find is listed, as "team" or as an exact match. Teams whose names read the same, such as "C++" and "C#", count as one.
- Only exact matches come before those labeled "team", and nobody whom the whole query would find as a name is lost.
- These rules rely on two things that are only tested: how names and queries are reduced to plain words, without case, accents or punctuation, and whom a name finds besides its exact matches.

**Cover**
- Cover is looked for just when the person is absent. Whoever is suggested, substitute or manager, has no absence on the chosen day. Both go by the date alone, even for someone whose clock is a day ahead of yours.
- If the chain of substitutes reaches someone who is present, the first such person is suggested. A person's substitute is their usual one, unless an absence on that day names another. If several do, the first counts.
- If the chain ends with everyone away, the suggested substitute is the first usual one of theirs who is present, beginning with the opened person's.
- Otherwise the chain really does circle, or end with all those usual substitutes away too, as reported, and the nearest present manager is offered if there is one.
- "Working that day" is looked for just when the suggested person has no hours in your day. It names the first person who has some and isn't away, if there is one: along the whole chain of substitutes, and then up the opened person's managers.
- Following the chain always ends.

**Away through**
- The date is the last day of one of the person's absences. From the chosen day until then, an absence covers every date on which a shift of theirs would begin.
- It isn't too early: before any absence that ends later, there's a date with a shift to come back to. For someone with no hours at all, every date counts as having a shift in both of these.

**Managers and teams**
- A circle of managers is always caught as the directory is loaded, and only a real one is reported. So nobody is above themselves, and every walk up the line ends.
- The shared manager is the nearest of your managers who is also one of theirs, and is neither of you. There's none only if you have none in common.
- A person's page lists everyone in their team. The reporting line in that list is only tested.

**Hours**
- The shared hours are exactly the moments of your day when each of you is on a shift, and has no absence on the date when that shift began. The same goes for each person's own hours on the timeline.
- That counts the shifts that begin within three days of the chosen one. That no others can reach it is only tested, with the zones that are furthest apart.
- Shifts and days begin and end by that person's own clock, in the years 1 to 9997. If the clocks show a time twice, the first counts. A time that they skip is only tested. The time zones' rules are built into the program, and taken on trust.
- The date in "away on their …" is the earliest on which an absence cancels a shift that would reach into your day, and one is found whenever there is one. That too counts the shifts within three days.
- The day that "Next" names is the first of the following 365 on which you share some hours, and there's none only if you share none on any of them.

**The plan**
- Throughout each time, you and everyone who would attend are at work, as for shared hours. It's at least as long as the call, and lies within the search.
- Each time is whole: it couldn't begin earlier or end later with the same people. They're in order, and none is listed twice.
- No time within the search is skipped: you get the first five, or all of them if there are fewer.
- If there are none, and you have two or more colleagues on the call, "Without NAME" is the first whole time for the rest. It's left out only if they have none.
- Someone stands in only if you've allowed it, and only for a colleague who is away on that date of your calendar. The stand-in is never away on that date, and is never you.
- Nobody stands in for a colleague who has hours in that day of yours, unless an absence cancels a shift of theirs that would reach into it.
- The search runs to the end of the 365th day, counting the chosen one, or of the last day that can be chosen.
- A call has at most eight colleagues, each once, in the order added.
- These rules rely on two things that are only tested: that the search begins when it should, and that an absent colleague is replaced when they should be, by the person whom their page says to ask. A mistake in either could hide a time that would suit.

## What's only tested

- That accents never prevent a match: on Unicode's combining and free-standing accents, the Latin and Cyrillic letters that it names as accented, the vowel points of Hebrew, Arabic and Syriac, the nukta, and generated directories.
- Matching by sound, nickname and typo, and the order of those matches. Sounds are guessed by rules, and only for names in the Latin alphabet. For a name that the rules miss, add how it sounds to `nicknames`.
- That an extra space hides nobody. Whole lists are compared with a model that tries every way to space the query, and matches each word as the program does.
- The order of a team's people and of the matches after them, and that a team's name alone lists all of them. Whole lists are compared with a plain model, in generated directories whose names and teams share words.
- Reading and refusing files, and the screens and keys. Generated files of four people are followed all the way to the screen, and the cover, who is working, the shared manager and shared hours there are compared with a plain model.
- The warning that someone has no working hours that day, with its reason, and the times given for shared hours. Both are compared with a plain model, across zones and night shifts.
- Who stands in is compared with the page's own answer, day by day, in generated companies. Whole plans are compared with a model that reads everyone's wall clock at each half hour of the year.
- That the first time is chosen when one of your keys changes a listed time, and that the clock moving today's start keeps your choice.
- What stays in view. From 40x10 up, a page shows that someone is away, that their substitutes lead in a circle, and whom to ask, even beside long names and notes. From 60x12 up, the pages that were tried also have room for the shared hours, the team and the shared manager. The plan shows the chosen time from 40x10 up, and five times with eight colleagues at 80x24.
- Narrow screens. From 40 columns up, the timeline covers the whole day, each row of the reporting line has ten characters of its name and "away", no box is drawn without a row, and no hint is split across rows.
- Size: 100,000 people can be browsed. Measured by hand, they load in under a second, and a search among them takes about 30 ms a key. With four words in every name, that's 2 seconds and 140 ms. A query of six words takes four or five times as long as one word. A query that ends with a team takes about 150 ms, and a team's name alone 200 ms. A page that has to try them all to find who is working opens in half a second. A plan for eight takes about 10 ms, or 0.4 s with stand-ins if their cover runs through all 100,000 and changes every day.

It isn't proved that the program never panics. Indexes and arithmetic that the compiler can't show to be safe are checked at run time.
