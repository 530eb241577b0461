# Notes

## Rules that must always hold
1. If I type a name exactly, everyone who has that name is listed, before anyone whose name only resembles it. Only exact matches are labeled exact, and nobody is listed twice.
2. Accents never keep me from finding someone, whether I type them or leave them out.
3. The person I'm told to ask instead is never away on the day I chose.
4. If the substitutes lead to someone who is present, I get the first such person. If they end with everyone away, I get the first usual substitute of theirs who is present, if there is one. If they lead in a circle, I'm told so and get the nearest manager who is present.
5. The manager we're said to share is above us both, and no nearer one is.
6. The hours we're said to share are exactly those when we're both at work.
7. Nobody is their own manager, directly or through others.
8. I'm told that someone who isn't away has no working hours just when they have none in my day.
9. Whoever is named as working that day isn't away on it, and has working hours in my day. When the person I'm told to ask has none, I get the first such person, if there is one: first along the opened person's chain of substitutes, and then among their managers, nearest first.
10. Nobody has a shift that begins between the chosen day and their "Away through" date, unless an absence cancels it.
11. Throughout every time that I'm offered for a call, everyone who would attend is at work, and it's long enough for the call.
12. No time is skipped or cut short, and I'm told that none suits only when there's none.
13. A stand-in is never away on a date for which they stand in.
14. Everyone labeled "team" is in the team that I typed.
15. Nobody in that team whom the words before it would find is left out.
16. A query that doesn't end with a team's name is searched as a name alone.
17. Nobody stands in for a colleague who is working their usual hours in my day: they have some in it, and no absence cancels a shift of theirs that would reach into it.

## Other rules
These are the ones that neither SPEC.md nor README.md gives.

### Starting, and choosing a day
- A file is refused whole if it has an unknown field, team or person, a repeated id, or managers who lead in a circle.
- The exit code is 1 for a file or a terminal that can't be used, 2 for a wrong option or an unknown `--me`, and 130 after Ctrl-C.
- "Today" is the date in my own time zone, as the file gives it. A day can be chosen in the years 1 to 9998, and "Next" and the plan look no further than that.

### The search
- A match is exact when each typed word is a different whole word of the name, in any order, ignoring case, accents and apostrophes. The whole name in order comes first. Each person is listed by their best match, and equally good matches are in alphabetical order.
- An accent that stands alone, such as ´, ^ or ~, is ignored, and doesn't separate words. A hook or a stroke on a Latin or Cyrillic letter counts as an accent, and so do the vowel points of Hebrew, Arabic and Syriac, and the nukta of India's scripts. Other marks belong to the spelling, such as Hindi's vowel signs, Thai tones, Japanese voicing marks and the breve of й.
- A typed word of 4 to 6 letters may have one typo, and a longer one two. If two neighboring typed words match the same word of a name, that's "starts with" at best, even if one of them has that word run together with others.
- Words are joined to match a person's name, and never a team's. They may be joined anywhere in the name and more than once, and the whole of it is tried as one too. Such a match gets the label that it would if I'd typed it so, except that "exact" becomes "same letters".
- A team's name is read like a person's, and has to be typed as whole words, in order. Teams whose names read the same count as one, and one whose name has no letter or digit can't be typed.
- A query has at most one team. If it ends with several, the one with the most words counts, even if nobody is in it, and the words before it are only a name. The team's people are in the order that those words alone would give, or in alphabetical order if there are none. The whole query's other matches are still listed.

### Cover
- Only a recorded absence makes someone away, and it takes whole days. So the person to ask may have no working hours in my day, and the page then warns me.
- There's one substitute at a time. Where absences overlap, the first in the file that names one decides.
- Usual substitutes are tried in the chain's order, beginning with the opened person's, and never after a circle. The first who isn't away "is covering", and one who is away isn't followed further. When no substitute is found, I get the opened person's nearest present manager, or nobody if they're all away.
- To find who is working that day, the chain goes on past anyone who isn't away by their usual substitute, until it ends or repeats. It may find me. If it finds nobody, the page adds nothing and doesn't offer `w`.
- "Away through" gives the end of the last of any number of absences in a row, where no shift of that person's begins on a date between them. For someone with no working hours at all, there has to be no day between. The days between aren't absences, and the reasons shown are those of the chosen day.
- A chain of more than four substitutes is shown by its ends and a count.

### Hours
- Shared hours cover the chosen day on my clock. A shift belongs to the date on which it begins for its worker, so an absence on that date cancels all of it, and an absence on the next date cancels none.
- When the clocks change, a shift begins or ends the first time that the clock reaches or jumps past its time.
- For someone who isn't away on the chosen date, and has no shift that begins on it, the page says that they only work the hours of another shift that reach into my day. If they have no hours in my day, "away on their DATE" names the earliest shift that would reach into it but is cancelled, if there is one.
- After "No hours in common", "Next" gives all the shared hours of the first of the following 365 days that has any. If none has, the page says "None in the next year." and doesn't offer `n`.

### The plan
- A call lasts 15 to 240 minutes, in steps of 15, and starts at 30. The call and its settings last until I quit, and "The call is full." stays until I leave that page.
- A time goes by the rules of shared hours, and is measured in real minutes, after it's cut at the edges of the 365 days. Shifts that touch are unbroken, and midnight breaks nothing, but a time ends where any stand-in begins, ends or changes.
- Today begins at the first quarter hour on my clock that isn't past, so 11:30 is past at 11:30:01. An earlier day is searched whole.
- An end on a later date shows that date, or that weekday in a colleague's row. An end at midnight is 24:00 of the day before.
- The first time is chosen when the plan opens, and again whenever a listed time changes, unless the clock has only moved the start of today's.
- A stand-in replaces a colleague who is away on a date of mine, for that date. It's the person whom their page says to ask, and never the one who is named as "Working that day". Nobody stands in for me.
- "Without NAME" needs two or more colleagues on the call, and is left out if the rest have no time either. NAME may still stand in for one of the rest.

### What fits on the screen
- From 40x10 up, a page always shows the day, that the person is away, that their substitutes lead in a circle, and whom to ask, in a sentence that is whole if it fits in four rows. Who is working that day, the shared hours, the team, the shared manager and "Next" get the next rows, in that order. A long reason or chain of substitutes may be cut short. The title, contact and nicknames get only the room that's left, and "Next" may push out rows of the reporting line too.
- On a small screen, if "Next" would need a row of its own, it's shown below the shared manager, unless the timeline's box can free a row by having "No hours in common" as its title.
- From 40 columns up, a timeline that's drawn covers my whole day. If half hours don't fit, its cells are an hour, or two on a day that was repeated at the date line.
- From 40 columns up, each row of the reporting line shows at least the first ten characters of its name, and "away" whole. If that leaves too little room beside it, as it usually does under 60 columns, it goes below the details, where its first five rows get their room before the title, contact and nicknames. With no room for a row, nothing of its box is drawn, but its keys still work.
- In the hints, a key stays on the same row as its label. Under 80x24, the hints for `n`, `a`, `p` and Ctrl-P take no row of their own, and those that don't fit beside the others go in the title bar. The program's name gives way to them, then mine, and then the word "Today".
- From 80x24 up, the plan shows five times and eight colleagues together, and its times are headed "Times, on your clock", as are those "Without NAME". From 40x10 up, it always shows the chosen time, or that there's none. The colleagues get their rows before the other times do.
- The search list leaves out titles on a screen of under 70 columns, and teams under 54. The empty search box says that a team may follow the name, if all of that hint fits.
