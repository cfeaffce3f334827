# Notes

## Open questions
None.

## Rules that must always hold
### Who may see and do what
- Only people who are invited can join, and a visitor sees nothing but the forms for signing in. One server is one team.
- An engineer logs lost time, reports trouble spots, and sees the team's totals and the ranking of cleanups.
- A lead does all that too. Only a lead changes a trouble spot, proposes, commits to or finishes a cleanup, sets the team's time zone, or invites an engineer. A lead may disable or enable any engineer, whoever disabled them.
- An admin is a lead who also gives out roles.
- Nobody's role or access is changed from an out-of-date view of them, even if what changed has been changed back. That covers giving a role, Disable, Enable, withdrawing an invitation, and inviting someone again, which sets their role and goes by the list as it was when the form opened.
- An invitation belongs to whoever sent it last. Disabling someone, or lowering their role, withdraws for good each one that's known to be theirs and is unaccepted, even if it has expired or its guest is disabled. Only the view of the sender has to be current. People who have joined stay, and a message gives the withdrawn guests' names and addresses until it's dismissed.

### Entries
- Only I can read, add, change or delete my entries and their notes. Everyone else, even a lead or an admin, sees totals without names.
- The team's totals are exactly the sum of everyone's entries, including those of people who are disabled.
- Nobody logs time for a day that hasn't come, or more than 24 hours for one day.
- No entry is given a day that's more than 364 days before the team's today. One that's already older stays, and its owner can change its other fields, move it to an allowed day, or delete it.
- Time is only logged to an open spot. An entry that's already on a closed one can still be corrected, and even moved to a day after the spot closed.
- One press of "Log it" logs all of its days once, or none, even if a poor connection sends it twice. The message's total is exactly what was logged.
- Undo deletes all of the latest press's entries or none, and never another entry. It's offered for ten seconds, and is refused if one of them has been deleted or differs from what was logged. One that was changed and changed back doesn't stop it.

### Trouble spots and cleanups
- No trouble spot is given another's name, whatever its case, spacing or invisible characters. Two that an earlier release told apart stay until a lead renames one.
- A trouble spot isn't deleted while an entry or a cleanup refers to it.
- A cleanup costs from 0.1 to 10,000 hours, in tenths. It has at least one trouble spot, and removes a whole percentage of each, from 1 to 100.
- A cleanup goes from proposed to committed to done, or back, one step at a time. It can only be edited or deleted while it's proposed.
- A trouble spot is only ever removed by one cleanup, which is done and lists it at 100%. That cleanup keeps it closed until it's reopened, or the cleanup is marked as not done.
- Reopen never takes savings from a done cleanup that its question didn't name, so it's refused if the spot has changed since the question. Closing the spot again doesn't restore those savings. A spot that was closed by hand reopens with one press.

### The figures
- However many cleanups share a spot, at whatever stages, no lost minute is counted as saved twice.
- A lead commits to the figures that they saw, for all of the ticked cleanups or for none. If the savings change while they're confirming, the plan is refused.
- The committed cleanups' savings add up to their total, and committing to a plan raises that by exactly what the plan showed. Both go by the period's minutes, before they're rounded to a week's.
- A cleanup with no savings shows no payback date, and ranks below every one that has savings.
- A payback is never shown as sooner than it is. Its weeks are rounded up to a tenth, and its date up to a day.

### The screens
- Any allowed name of a spot or a cleanup fits wherever it's shown, and pushes nothing out of reach.
- At any width from 320 to 1,920 pixels, Undo can be pressed while it's offered, and a ticked plan's cost and weekly savings are in sight while I'm among the proposals. In a window that's too narrow or too short for the plan to be beside them, a bar at its foot has those two figures. Messages move out of the way of both.

## Other rules that a user would notice
### Days and weeks
- Days follow the team's time zone, which is UTC until a lead sets it. Changing it moves neither an entry's day nor the day that a cleanup was done, unless an early release finished that cleanup and saved no day. The search for a zone finds "New York", and not "New_York".
- The period is the last 4 weeks, today included, unless the viewer picks 2, 8 or 12.
- A week's savings are the period's losses divided by all of its weeks, even if the log is younger than that. The Cleanups screen then says how far back the log goes: at the top for the period up to today, and in a done cleanup's row for that cleanup's own period. The log starts on the earliest day with an entry, for any spot.
- "Every weekday of that week" adds five ordinary entries, each with the form's full minutes and its note, for Monday to Friday of the Monday-to-Sunday week that has the chosen day. That day only picks the week, so on a Friday it can be the coming Saturday or Sunday. If any of the five can't be logged, the form says why, though it doesn't name a day that's full. The box starts unticked each time.

### Turns at a spot
- Cleanups take turns at a spot's losses in the period. Each saves its percentage of what those ahead have left, rounded down to a whole minute. The order is:
  1. Done cleanups, by their day and then as they were marked. Each takes only from losses on or before its day.
  2. Commitments, in the order that they were made, whatever the server's clock has done.
  3. The proposal or the plan in question.
- Within one plan, whether it's ticked or committed to, the cheaper cleanup goes first, then the name that comes first, and then the one that was proposed first. Names are compared without regard to case, spacing or invisible characters, and in Unicode's order, so "10" comes before "9", and "z" before "é".
- A proposal or a commitment has a turn at each of its spots that's open. At 100%, a done cleanup has one only while it keeps the spot closed. Under 100%, it has one just if the spot was open when it was marked done, whatever happens to the spot later.
- An open spot shows as "already covered" behind a commitment at 100%. Otherwise it shows as "partly covered" if those ahead saved at least a minute of it, and that goes for a done cleanup too.
- A spot's percentage starts at 100. One that's under 100 shows beside the spot's name.

### Ranking and finishing
- At every stage, cleanups rank by weeks to repay, then by days, and then the one that saves more goes first.
- A payback date runs from the day that the cleanup was done, so done cleanups' dates needn't be in order. Until then it runs from today. One that's over ten years away is shown as just that.
- Finishing a cleanup closes its open spots that are at 100%. Its question names those, and the ones that stay open, as they were when it was asked, and it isn't refused if a spot has changed since.
- A lead can also close a spot by hand. It keeps its history, but gives no savings to a cleanup that's finished while it's closed.
- A done cleanup's savings go by the period up to its own day, and the done total adds those up. So logging or correcting time in that period changes them, even afterwards.
- "Mark as not done" asks first, since it forgets the day that the cleanup was done. The cleanup becomes the latest commitment, and if it's finished again, it goes by the new day. A spot that it had closed reopens, unless a cleanup that was finished later has it at 100%.
- Where a done cleanup has a turn under 100% and the spot is open, it shows two weekly figures, which change no savings or rank. "Expected" is what its turn left, in the period up to its day. "Logged since" is the team's average over the first whole weeks after its day, up to as many as the period has. A week counts once its last day is over, even if the spot was closed then, and until one does it's too early to tell.
