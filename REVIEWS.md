# Reviews

## 2027-01-06, of 5fac5ac

One small bug. I found no wrong match, cover, shared hours or time for a call, and no panic.

### Bug: the plan lists other times, but doesn't choose the first (minor)
- **Input:** `tmp/main sample.json --me priya --day 2027-01-11`. Open `shawn` and press `a`, then `/`, open `sean` and press `a`. Press `p`, ↓ ↓ to choose Wed 13 Jan 15:00–17:00, and `1` to take Shawn off.
- **Right answer:** Monday is chosen. All five times have changed, from 15:00–17:00 to 09:00–17:00, and NOTES.md says "The first time is chosen when the plan opens, and again when it lists other times."
- **What it did:** Wednesday stays chosen, and Seán's row says "Wed 09:00–17:00". With `kris` in place of `shawn`, the same keys do choose Monday.

### For the owner to decide
Each of these follows NOTES.md or README.md, but could hurt a user. The worst is first.
1. **Should "away" go by the colleague's own date?** I'm in Los Angeles, Kim is in Sydney, and both work weekdays 09:00–17:00. Kim is absent on Tue 12 Jan 2027, which cancels the shift in my Monday. On Monday her page says "Not away, but has no working hours that day", and offers no cover. On Tuesday, when she's back, it says both "Away through Tue 12 Jan 2027" and "Both at work 14:00–17:00". With cover on, the plan skips Monday, when her substitute Sam could attend, and sends "Sam for Kim" on Tuesday, when she could.
2. **Should the usual substitute be tried when an absence's own is away too?** Ann has no manager, her absence names Bo, who is away, and her usual substitute is present. The page says "Every substitute is away: Bo", which sounds as if the usual one were too, and suggests nobody.
3. **Are the breve of й and Thai tones accents?** SPEC.md says that accents never prevent a match. `цои` doesn't find Цой, nor `นำ` น้ำ. In longer words the allowance for typos can make up for it.
4. **Should teams that differ only in symbols count as one?** `ann c++` also lists the Ann of "C#", as "team". The ticket asks for this, but perhaps without such names in mind. A person's page keeps the two teams apart.
5. **Should "in" be allowed before a team?** `shawn in sales`, the ticket's title, happens to find him, but `neev in sales` and `bob in leadership` say "Nobody matches."

### What I tried
All of it was with the built program, on a pseudo-terminal.
- Most of the ticket's queries; a team inside another's name, an empty one, one that's a surname, and ones with symbols; 34 names with accents, apostrophes, odd spellings or other scripts; control characters in names and notes.
- 300 generated companies, against a separate model of cover, shared hours and the plan's times with stand-ins, in 11 zones, with night shifts and around changes of the clocks. 294 agreed. The other six all had Havana in March 2027, where the zone rules differ: the program (2026f) keeps summer time through that winter, and the model's older data (2025b) doesn't.
- Files that are empty, cut short, doubled, not UTF-8, or have a repeated field, an impossible date or a circle of managers: each is refused with a reason. A byte order mark, a link, and a file emptied while in use all work.
- 3,000 random keys while resizing, with widths and heights down to 1; pages and plans at 40x10 and 80x24; a ninth colleague; the first and last days that can be chosen.
- 100,000 people in one chain of managers and substitutes, nearly all away: a team search, a page and a plan each took under half a second. A pasted query of 200 words took 3.5 s.
