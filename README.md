# Staff Directory Browser

A full-screen terminal program that finds colleagues by how their names sound, walks the reporting lines, and shows who is covering for anyone away.

    stet build
    tmp/main sample.json --me priya --day 2027-01-06

Try `shivawn` (her substitute is away too), `neev` (a circle of substitutes), `bob shmit` or `win`, and press Enter. Without `--me`, it first asks who you are. Without `--day`, it shows today.

| Where | Keys |
|-|-|
| The search | Type a name. ↑ ↓ choose, Enter opens, Esc clears, Ctrl-D asks for a day, Ctrl-Q quits |
| A person | ↑ ↓ and Enter walk the reporting line and team. `m` opens their manager, `s` the manager you share, `c` whoever is covering |
| | ← → change the day, `d` asks for one, `t` is today. Esc goes back, `/` searches again, `q` quits |

Matches are listed in this order: exact, the same letters with other spaces, nickname, beginning, sound, typo, and the middle of a word. On the timeline, each cell is half an hour: ░ means that one of you is at work, and █ that both are.

## The file

It's JSON, and is only read. sample.json is a larger example.

    {
      "zone": "Europe/London",
      "hours": ["mon-fri 09:00-17:00"],
      "teams": ["Sales"],
      "people": [
        {"id": "ann", "name": "Ann Lee", "team": "Sales"},
        {"id": "bo", "name": "Bo Åberg", "team": "Sales", "manager": "ann",
         "title": "Seller", "contact": "ext. 12", "nicknames": ["Bosse"],
         "zone": "Europe/Stockholm", "hours": ["mon,wed 08:00-12:00", "fri 22:00-06:00"],
         "substitute": "ann",
         "absences": [{"from": "2027-07-05", "to": "2027-07-30", "reason": "Vacation"}]}
      ]
    }

A person needs only `id`, `name` and `team`. The `zone` and `hours` at the top apply to those who have none of their own. An absence includes both its dates, and may have a `substitute` that replaces the usual one.

## What's proved

For any directory, whenever the program gives an answer:

- Everyone whose name has all the typed words is found, and is listed before everyone else. Reducing names to plain words and indexing them is only tested.
- Whoever is suggested as cover, substitute or manager, has no absence on the chosen day.
- A suggested substitute is the first present one along the chain. Otherwise the chain really does circle or end, as reported, and the nearest present manager is offered if there is one. Choosing between an absence's substitute and the usual one is only tested.
- The shared manager is the nearest of your managers who is also one of theirs, and there's none only if you have none in common.
- The shared hours are exactly the overlap of your working hours and theirs. Working those out from shifts, absences and time zones is only tested, against a model.

## What's only tested

- That accents never prevent a match: on all the basic combining accents, the accented Latin letters of Europe and Vietnam, and generated directories.
- Matching by sound, nickname and typo. Sounds are guessed by rules, and only for names in the Latin alphabet. For a name that the rules miss, add how it sounds to `nicknames`.
- Reading and refusing files, that the walks along managers and substitutes end, and the screens and keys.
- Size: 100,000 people load in under a second, and a search among them takes about 30 ms a key.
