# Notes

## Open questions about the spec
- Should a team's name be found with an extra space in it, as in `shon plat form`? The ticket tries neighboring words as one "anywhere in a query", but rule 16 says that a query that doesn't end with a team's name is searched as a name alone, and it's kept. So words are only joined to match a person's name, and `shon plat form` finds nobody.

## Rules that must always hold
1. If I type a name exactly, everyone who has that name is listed, before anyone whose name only resembles it. Only exact matches are labeled exact, and nobody is listed twice.
2. Accents never keep me from finding someone, whether I type them or leave them out.
3. The person I'm told to ask instead is never away on the day I chose.
4. If the substitutes lead to someone who is present, I get the first such person. If they end with everyone away, I get the first usual substitute of theirs who is present, if there is one. If they lead in a circle, I'm told so and get the nearest manager who is present.
5. The manager we're said to share is above us both, and no nearer one is.
6. The hours we're said to share are exactly those when we're both at work.
7. Nobody is their own manager, directly or through others.
8. I'm told that someone who isn't away has no working hours just when they have none in my day.
9. Whoever is named as working that day isn't away on it, and has working hours in my day. When the person I'm told to ask has none, I get the first such person, if there is one: first along the opened person's chain of substitutes, and then among their managers, nearest first.
10. Nobody has a shift that begins between the chosen day and their "Away through" date, unless an absence cancels it.
11. Throughout every time that I'm offered for a call, everyone who would attend is at work, and it's long enough for the call.
12. No time is skipped or cut short, and I'm told that none suits only when there's none.
13. A stand-in is never away on a date for which they stand in.
14. Everyone labeled "team" is in the team that I typed.
15. Nobody in that team whom the words before it would find is left out.
16. A query that doesn't end with a team's name is searched as a name alone.
17. Nobody stands in for a colleague who is working their usual hours in my day: they have some in it, and no absence cancels a shift of theirs that would reach into it.

## Other rules
- A file with a mistake is refused whole: an unknown field, team or person, a repeated id, managers who lead in a circle, or a shift whose end is earlier than its start when both are from 1:00 to 12:59.
- Only a recorded absence makes someone away, and it's compared with the chosen day by date, whatever their time zone. So the person to ask may have no working hours in my day, and the page then warns me.
- There's one substitute at a time, and an absence's own replaces the usual one. If that replacement is away too, their substitutes are followed first.
- When the chain ends with everyone away, the usual substitute of each person in it is tried in order, beginning with the opened person's. The first who isn't away "is covering", and one who is away isn't followed further. They aren't tried after a circle.
- When that finds nobody, as when the substitutes lead in a circle, I get the nearest present manager of the person who was opened. If every manager is away too, nobody is suggested.
- Nobody counts as their own manager, so the one that I share with my manager is above us both.
- An absence takes whole days. Where absences overlap, the first in the file that names a substitute decides.
- To find who is working that day, the chain goes on past anyone who isn't away by their usual substitute, until it ends or repeats. It may find me. If it finds nobody, the page adds nothing and doesn't offer `w`.
- When the clocks change, a shift begins or ends the first time that the clock reaches or jumps past its time.
- Shared hours cover the chosen day on the user's clock. A shift belongs to the date on which it begins for its worker, so an absence on that date cancels all of it, and an absence on the next date cancels none.
- If no shift of someone's begins on the chosen date, but another of theirs reaches into the user's day, the page says that they only work those hours.
- If someone who isn't away on the chosen date has no hours in my day, and an absence cancels a shift that would reach into it, their page says "No working hours that day: away on their DATE". That's the date of the earliest such shift.
- A day can be chosen in the years 1 to 9998. "Next" and the plan look no further than that.
- After "No hours in common", "Next" gives all the shared hours of the first of the following 365 days that has any. If none has, the page says "None in the next year." and doesn't offer `n`.
- I'm always on the call, with up to eight colleagues. "The call is full." stays until I leave that page. The call and its settings last until I quit.
- A call lasts 15 to 240 minutes, in steps of 15, and starts at 30.
- A time for the call is a whole unbroken stretch when everyone is at work, by the rules of shared hours, that lasts at least the call's length in real minutes. Shifts that touch are unbroken, and midnight breaks nothing.
- The plan covers 365 days, beginning with the chosen one, and cuts stretches at its edges before they're measured. Today begins at the first quarter hour on my clock that isn't past, so 11:30 is past at 11:30:01. An earlier day is searched whole.
- An end on a later date shows that date, or that weekday in a colleague's row. An end at midnight is 24:00 of the day before.
- The first time is chosen when the plan opens, and again whenever something that I do changes any listed time. The clock keeps my choice while it only moves the start of today's time, and chooses the first when it changes the list in another way.
- While cover may stand in, a colleague who is away on a date of mine is replaced for that date by the person whom their page says to ask, unless that's nobody or me, or rule 17 forbids it. It's never the one who is named as "Working that day", and nobody stands in for me. A stretch ends where any replacement begins, ends or changes.
- When no time suits two or more colleagues, "Without NAME" gives the first time for the rest, for each colleague who has one. NAME may still stand in for one of the rest.
- A match is exact when each typed word is a different whole word of the name, in any order, ignoring case, accents and apostrophes. An accent that stands alone, such as ´, ^ or ~, is ignored too, and doesn't separate words. The whole name in order comes first, and equally good matches are in alphabetical order.
- Anywhere in a name that I type, and more than once, up to four neighboring words are also tried as one, and so is the whole of it. Such a match gets the label that it would if I'd typed it so, except that "exact" becomes "same letters". Each person is listed by their best match.
- If two neighboring typed words match the same word of a name, that's "starts with" at best, even if one of them has that word run together with others.
- When my query ends with a team's name, the people of that team whom the words before it would find come right after any exact matches, as "team", in the order that those words alone would give. With no words before it, that's all of them, in alphabetical order. The other matches of the whole query follow. It's the same when I'm asked who I am.
- A team's name is read like a person's, and has to be typed as whole words, in order. If the query ends with several, the one with the most words counts, even if nobody is in that team. Teams whose names read the same count as one, and one whose name has no letter or digit can't be typed.
- A query has at most one team. The words before it are searched as a name, even if they end with a team's name too.
- The empty search box says that a team may follow the name, if all of that hint fits.
- A hook or a stroke on a Latin or Cyrillic letter counts as an accent, and so do the vowel points of Hebrew, Arabic and Syriac, and the nukta of India's scripts. Other marks belong to the spelling, such as Hindi's vowel signs, Thai tones, Japanese voicing marks and the breve of й.
- A typed word of 4 to 6 letters may have one typo, and a longer one two.
- "Today" is the date in the user's own time zone, as the file gives it.
- "Away through" gives the end of the last of any number of absences in a row, where no shift of that person's begins on a date between them. For someone with no working hours at all, there has to be no day between. The days between aren't absences, and the reasons shown are those of the chosen day.
- A chain of more than four substitutes is shown by its ends and a count.
- On a screen of 40x10 or more, a page always shows the day, that the person is away, that their substitutes lead in a circle, and whom to ask, in a sentence that is whole if it fits in four rows. Who is working that day, the shared hours, the team, the shared manager and "Next" get the next rows, in that order. So "Next" may push out the title, the contact or rows of the reporting line. On a small screen, if "Next" would need a row of its own, it's shown below the shared manager, unless the timeline's box can free a row by having "No hours in common" as its title. A long reason or chain of substitutes may be cut short, and the title, contact and nicknames get only the room that's left.
- From 40 columns up, a timeline that's drawn covers my whole day. Its cells are half an hour if that fits, and otherwise an hour, or two on a day that was repeated at the date line. A cell shows both of us at work only if we share some time within it.
- From 40 columns up, each row of the reporting line shows at least the first ten characters of its name, and "away" whole. If that leaves too little room beside it, as it usually does under 60 columns, it goes below the details. There its first five rows get their room before the title, contact and nicknames.
- With no room for a row of the reporting line, nothing of its box is drawn. Its keys still work.
- In the hints, a key stays on the same row as its label.
- On a screen under 80x24, the hints for `n`, `a`, `p` and Ctrl-P take no row of their own. Those that don't fit beside the other hints go in the title bar. The program's name gives way to them, then mine, and then the word "Today".
- From 80x24 up, the plan's times are headed "Times, on your clock", and so are those "Without NAME".
- At 80x24, the plan shows five times and eight colleagues together. From 40x10 up, it always shows the chosen time, or that there's none. The colleagues get their rows before the other times do.
- The search list leaves out titles on a screen of under 70 columns, and teams under 54.
- The exit code is 1 for a file or a terminal that can't be used, 2 for a wrong option or an unknown `--me`, and 130 after Ctrl-C.
