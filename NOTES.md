# Notes

## Open questions
None.

## Rules that must always hold
### Who may see and do what
- A visitor sees nothing but the forms for signing in.
- Only people who are invited can join. One server is one team.
- An engineer logs lost time, reports trouble spots, and sees the team's totals and the ranking of cleanups.
- A lead does all that too. Only a lead changes a trouble spot, proposes, commits to or finishes a cleanup, sets the team's time zone, or invites an engineer.
- A lead may disable or enable any engineer, whoever disabled them.
- An admin is a lead who also gives out roles.
- Nobody's role or access is changed from an out-of-date view of them. A request is refused if their role, or whether they're disabled, has changed since the sender's screen showed it, even if it has been changed back. That covers giving a role, Disable, Enable, withdrawing an invitation, and inviting someone again. When invitations go with their sender, it's the view of the sender that counts.
- Once someone is disabled or demoted, nobody can join by an invitation that's known to be theirs from before then. An invitation belongs to whoever sent it last.

### Entries
- Only I can add, change or delete my entries. Not even a lead or an admin can.
- Only I can read my entries and their notes. Everyone else sees totals, without names.
- The team's totals are exactly the sum of everyone's entries.
- Nobody logs time for a day that hasn't come, or more than 24 hours for one day.
- No entry is given a day that's more than 364 days before the team's today, whether it's new or its day is changed. One that's already older stays, and its owner can change its other fields, move it to an allowed day, or delete it.
- Time is only logged to a trouble spot that's open.
- One press of "Log it" logs each of its days once, even if a poor connection sends it twice, and the message's total is exactly what was logged.
- Undo deletes all of the entries that that press made, or none, and never another entry.

### Trouble spots and cleanups
- No trouble spot is given another's name. Two that an earlier release told apart stay until a lead renames one.
- A trouble spot isn't deleted while an entry or a cleanup refers to it.
- A cleanup costs something, and has at least one trouble spot. It removes a whole percentage of each, from 1 to 100. One that an earlier release saved has every spot at 100%.
- A cleanup goes from proposed to committed to done, or back, one step at a time. It can only be edited or deleted while it's proposed.
- A trouble spot is only ever removed by one cleanup, which is done and lists it at 100%. That cleanup keeps it until it's reopened, or the cleanup is marked as not done.
- Reopen never takes savings from a done cleanup that its question didn't name, even from an out-of-date screen.

### The figures
- However many cleanups share a spot, at whatever stages, no lost minute is counted as saved twice.
- The committed cleanups' savings add up to their total, and committing to a plan raises that by exactly what the plan showed. Both go by the period's minutes, before they're rounded to a week's.
- A cleanup that's all at 100%, with no partial one ahead, has the figures that it had before there were percentages.
- A cleanup with no savings shows no payback date, and ranks below every one that has savings.
- A payback is never shown as sooner than it is.
- A lead commits to the figures that they saw, for all of the ticked cleanups or for none.

### The screens
- Any allowed name of a spot or a cleanup fits wherever it's shown, and pushes nothing out of reach.
- At any width from 320 to 1,920 pixels, Undo can be pressed while it's offered, and a ticked plan's cost and weekly savings are in sight while I'm among the proposals.

## Other rules that a user would notice
- Days follow the team's time zone, which is UTC until a lead sets it. Changing it moves neither an entry's day nor the day that a cleanup was done, unless an early release finished that cleanup and saved no day. The search for a zone finds "New York", and not "New_York".
- The period is the last 4 weeks, today included, unless the viewer picks 2, 8 or 12.
- Totals are exact and live, however few people are behind them.
- A week's savings are the period's losses divided by all of its weeks, even if the log is younger than that. A notice at the top of the cleanups screen says so when it is, going by today. A done cleanup's own row says how far back the log goes whenever its period starts before the log's first day. That's the earliest day with an entry, for any spot.
- Weeks to repay are rounded up to a tenth. A payback date is rounded up to a day, and supposes that the work is done today. One that's over ten years away is shown as just that.
- Cleanups rank by weeks to repay, and within a tenth of a week by days. Of two that tie on both, the one that saves more ranks first.
- Done cleanups rank in that way too. Each one's payback date runs from the day it was done, so their dates needn't be in order.
- A cost is from 0.1 to 10,000 hours, in tenths.
- If the savings change while a lead is confirming a plan, it's refused, and they look again.
- A spot's percentage starts at 100. One that's under 100 shows beside the spot's name.
- Cleanups take turns at a spot's losses in the period. Each saves its percentage of what those ahead have left, rounded down to a whole minute. Done cleanups go first, then commitments, and then the proposal or the plan in question.
- Done cleanups go by their day, and then in the order that they were marked. Each takes only from losses on or before its day.
- Commitments go in the order that they were made, whatever the server's clock has done. Within one plan the cheaper cleanup goes first, then the name that comes first, and then the one that was proposed first. Ticked proposals go in that order too.
- Names are compared there without regard to case, spacing or invisible characters, and in Unicode's order, so "10" comes before "9", and "z" before "é".
- An open spot shows as "already covered" behind a commitment at 100%. Otherwise it shows as "partly covered" if those ahead took at least a minute of it, and that goes for a done cleanup too.
- Finishing a cleanup closes its open spots that are at 100%. Its question names those, and the ones that stay open, as they were when it was asked, and it isn't refused if a spot has changed since. A spot that was closed by hand before then gives it no savings.
- Under 100%, a done cleanup has a turn just if the spot was open when it was marked done, whatever happens to the spot later. At 100%, it has a turn only while it keeps the spot closed.
- "Mark as not done" asks first, since it forgets the day that the cleanup was done. The cleanup gives up its turns and counts as the latest commitment, and if it's finished again, it goes by the weeks up to the new day. A spot that it had closed reopens, unless a cleanup that was finished later has it at 100%.
- A lead can also close or reopen a spot by hand. A closed spot keeps its history, but it gives an unfinished cleanup no savings.
- Reopen asks first if a done cleanup keeps the spot closed, since that cleanup loses its savings from the spot, and closing it again doesn't restore them. It's refused if the spot has changed since the question was asked. A spot that was closed by hand reopens with one press.
- An entry on a closed spot can be corrected freely, within the limits on any entry. It can even be moved to a day after the spot closed, which changes a finished cleanup's savings.
- A done cleanup's savings are what it takes in its turns, in the period up to its own day, and the done total adds those up. So time that's logged afterwards, for that day or an earlier one, changes them.
- Where a done cleanup has a turn under 100% and the spot is open, it shows two weekly figures, which change no savings or rank. "Expected" is what its turn left, in the period up to its day. "Logged since" is the team's average over the first whole weeks after its day, up to as many as the period has. A week counts once its last day is over, and until one does it's too early to tell. It counts even if the spot was closed then.
- In a window that's too narrow for the plan to be beside the proposals, or too short, a bar at its foot has the plan's cost and weekly savings while anything is ticked. Messages move out of the way of those figures, and of Undo.
- "Every weekday of that week" adds five ordinary entries, for Monday to Friday of the Monday-to-Sunday week that has the chosen day. Each has the form's full minutes and its note. The box starts unticked each time.
- If any of those five days hasn't come, is over 364 days ago or would have more than 24 hours, the form says why and none is logged, since logging part of a week invites counting those days twice. It doesn't name a day that's full. The chosen day only picks the week, so on a Friday it can be the coming Saturday or Sunday.
- Undo is offered for ten seconds, and only for the latest press. It's refused if any of that press's entries has been deleted or differs from what was logged, so one that was changed and changed back doesn't stop it. Any entry can be corrected or deleted later, by itself.
- Names of trouble spots that differ only in case, spacing or invisible characters are the same name.
- Inviting someone again sets their role too. It goes by the list as it was when the form opened, so it's refused if they've since been invited, withdrawn or changed.
- Disabling someone, or lowering their role, withdraws each invitation of theirs that's unaccepted at that moment, even one that has expired or whose guest is disabled. A message gives those guests' names and addresses, and stays until it's dismissed. Enabling or promoting the sender brings none back, and people who have joined stay.
- No account has a quota of spots or entries.
- When someone's account is disabled, their entries stay in the totals.
