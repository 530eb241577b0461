# Reviews

## 2027-01-06, of 5fac5ac

One small bug. I found no wrong match, cover, shared hours or time for a call, and no panic.

### Bug: the plan lists other times, but doesn't choose the first (minor)
- **Input:** `tmp/main sample.json --me priya --day 2027-01-11`. Open `shawn` and press `a`, then `/`, open `sean` and press `a`. Press `p`, ↓ ↓ to choose Wed 13 Jan 15:00–17:00, and `1` to take Shawn off.
- **Right answer:** Monday is chosen. All five times have changed, from 15:00–17:00 to 09:00–17:00, and NOTES.md says "The first time is chosen when the plan opens, and again when it lists other times."
- **What it did:** Wednesday stays chosen, and Seán's row says "Wed 09:00–17:00". With `kris` in place of `shawn`, the same keys do choose Monday.

### For the owner to decide
Each of these follows NOTES.md or README.md, but could hurt a user. The worst is first.
1. **Should "away" go by the colleague's own date?** I'm in Los Angeles, Kim is in Sydney, and both work weekdays 09:00–17:00. Kim is absent on Tue 12 Jan 2027, which cancels the shift in my Monday. On Monday her page says "Not away, but has no working hours that day", and offers no cover. On Tuesday, when she's back, it says both "Away through Tue 12 Jan 2027" and "Both at work 14:00–17:00". With cover on, the plan skips Monday, when her substitute Sam could attend, and sends "Sam for Kim" on Tuesday, when she could.
2. **Should the usual substitute be tried when an absence's own is away too?** Ann has no manager, her absence names Bo, who is away, and her usual substitute is present. The page says "Every substitute is away: Bo", which sounds as if the usual one were too, and suggests nobody.
3. **Are the breve of й and Thai tones accents?** SPEC.md says that accents never prevent a match. `цои` doesn't find Цой, nor `นำ` น้ำ. In longer words the allowance for typos can make up for it.
4. **Should teams that differ only in symbols count as one?** `ann c++` also lists the Ann of "C#", as "team". The ticket asks for this, but perhaps without such names in mind. A person's page keeps the two teams apart.
5. **Should "in" be allowed before a team?** `shawn in sales`, the ticket's title, happens to find him, but `neev in sales` and `bob in leadership` say "Nobody matches."

### What I tried
All of it was with the built program, on a pseudo-terminal.
- Most of the ticket's queries; a team inside another's name, an empty one, one that's a surname, and ones with symbols; 34 names with accents, apostrophes, odd spellings or other scripts; control characters in names and notes.
- 300 generated companies, against a separate model of cover, shared hours and the plan's times with stand-ins, in 11 zones, with night shifts and around changes of the clocks. 294 agreed. The other six all had Havana in March 2027, where the zone rules differ: the program (2026f) keeps summer time through that winter, and the model's older data (2025b) doesn't.
- Files that are empty, cut short, doubled, not UTF-8, or have a repeated field, an impossible date or a circle of managers: each is refused with a reason. A byte order mark, a link, and a file emptied while in use all work.
- 3,000 random keys while resizing, with widths and heights down to 1; pages and plans at 40x10 and 80x24; a ninth colleague; the first and last days that can be chosen.
- 100,000 people in one chain of managers and substitutes, nearly all away: a team search, a page and a plan each took under half a second. A pasted query of 200 words took 3.5 s.

## 2027-01-06, of deaff8f

A second review, of what the first didn't try. One new bug, in the search. The plan's bug above is still there.

### Bug: an extra space in a name hides the person, if the rest is reordered, shortened or a nickname
- **Input:** a file with Xiaoli Wang, Minji Kim, Min Jin Kim, Robert Delarosa and José Luis Delacruz, and the queries below.
- **Right answer:** each lists the person who is meant. In SPEC.md the user has only heard the name, so she can't know where its spaces go. README.md lists "the same letters with other spaces" as a match, and the program takes each of these differences by itself.

| Query | Who is meant | What it did | These do find them |
|-|-|-|-|
| `kim min ji` | Minji Kim | Lists only Min Jin Kim, the wrong person | `kim minji`, `min ji kim` |
| `wang xiao li`, `wang xiao-li` | Xiaoli Wang | "Nobody matches." | `wang xiaoli`, `xiao li wang`, `xiao li` |
| `jose de la cruz` | José Luis Delacruz | "Nobody matches." | `jose delacruz`, `de la cruz` |
| `bob de la rosa` | Robert Delarosa | "Nobody matches." | `bob delarosa`, `de la rosa` |

### For the owner to decide
None of these breaks NOTES.md or README.md, but each could hurt a user. The worst is first.
1. **Should hours of `mon-fri 9:00-5:00` be refused?** They're read, with no warning, as a shift of 20 hours. From London, such a colleague in Los Angeles gets "Both at work 09:00–13:00 (01:00–05:00 for them)".
2. **Should the zone `EST` be refused?** It has no summer time. If it's written for a New Yorker, London is told on 2027-07-07 that they share 15:00–17:00, "09:00–11:00 for them". With `America/New_York` it's 14:00–17:00.
3. **Should the plan mark times that are past?** One ← from today lists yesterday's times and this morning's, drawn like those to come. Only the date in the title bar warns of it.
4. **Should the plan say why it waits for someone whom I cover?** Ann is away through 15 Jan, and I'm her substitute. A call with her and Bo is first offered on 18 Jan, under "Cover may stand in: on", with no reason given.
5. **Should I be able to change who I am?** Asked who he is, Shawn types `shon` and Enter, and is Seán Murphy until he quits.

### What I tried
All of it was with the built program, in tmux. Nothing else was wrong, and nothing panicked.
- The real clock: a page and a plan left open across quarter hours and the user's midnight. The day, the absence and the first time moved on, and the chosen time stayed.
- Clicks, the wheel, pastes, Tab, keys typed ahead, the day's dialog over each screen, and going back to scrolled lists; 18,000 random keys, clicks and pastes.
- Ctrl-Z and `fg`, and SIGTERM, which put the terminal's settings back, and a closed terminal, which ends the program. Pipes in and out, and wrong options, are refused with a reason.
- About 100 queries by sound, nickname, spacing and script. 300 generated typos gave the same lists with the file reversed, and all but one found their person. That one, `ilgpiro` for Gipiro, puts a letter between two swapped ones, which can fairly count as three typos.
- A colleague's clock in 597 zones, in January and July of 2027 and 2045, against Python's. 584 agreed. The other 13 are in Cuba, Morocco, Western Sahara and western and central Canada. As above, I put that down to the program's newer zone data, and couldn't check it here.
- An absence from the year 0 to 9999, someone who is their own substitute, one stand-in for two colleagues who is on the call too, hours around the clock, Samoa's skipped day, and a dozen odd fields. A time across the hour that's repeated in autumn reads oddly, as "01:30–01:15", but is right.
- Four pages and two full plans, most with long or double-width names, at 165 sizes from 40x10 to 120x25. The day, the absence, the circle, whom to ask and the chosen time stayed in view.
- 100,000 people with random names, 10,000 teams and a million absences (77 MB), 20,000 of them one person's. It loads in 1.5 s, and a key takes about 0.1 s.
