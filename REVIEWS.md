# Reviews

## 8 January 2027, of cb085d2
One small bug was found. No entry was lost, doubled or shown to the wrong person, and nothing panicked.

### What was tried
- **Weeks and Undo, on the page:** lost, late and repeated requests, a double press, leaving or changing the form during a save, pressing again after a restart, Undo while offline or beside another press, and a page left open overnight.
- **The built server:** visitors and other people's entries, the edges of the allowed days, odd names and zones, 30 weeks racing for one day's 24 hours, and a kill during 2,500 weeks' saves.
- **Cleanups and people:** the largest and smallest costs, odd numbers in the fields, a plan over two pages of proposals, out-of-date invitations, and a demotion while a screen is open.
- **Size and upgrading:** 15,000 entries, 300 spots and 200 cleanups, saved by the release before percentages. Every figure survived, and Chromium opened each screen in about half a second or less.

### Bug: a done cleanup loses the notice of a young log, while its figures still need it
**Input.** The period is 4 weeks, and nothing is logged before Monday 1 March 2027. On Friday 5 March, log 60 minutes to Build for every weekday of that week. Commit to Cache (4h, Build 50%), and mark it done that day. It works exactly as planned, so log 30 minutes for every weekday of the next three weeks. Open the Done tab on 28 March.

**The right answer.** The screen says that the log only goes back to 1 March. NOTES.md says that it does so when the log is younger than the period that savings are divided by. Cache's period is the 4 weeks up to 5 March, of which the log has just five days.

**What it did.** The notice is there on 27 March and gone on 28 March, with the same figures: "38m" saved a week, "6.4 weeks" to pay back, and "Build: 38m a week expected. 2h 30m a week logged since, over 3 weeks." So a cleanup that halved 5h a week looks as if it failed, and nothing says why. That goes for any cleanup that's finished in a team's first weeks.

### For the owner to decide
Each of these was seen, and none breaks a written rule. The questions that the owner has already settled are left out.
1. **Should the current week be logged before its Friday?** On a Wednesday, ticking the box and pressing "Log it" is refused: "That week's Friday hasn't come yet". So the form's own day fails from Monday to Thursday. This is the open question in NOTES.md.
2. **Should Reopen ask first, if a done cleanup closed the spot?** One press took a done cleanup from 25m a week to "No savings", and closing the spot again didn't bring that back. "Mark as not done" asks before a like loss.
3. **Should "It's done" be refused if a spot has reopened during its question?** The question said "Its trouble spots are already closed." Build was then reopened from elsewhere, and "It's done" closed it again without a word.
4. **Should one old entry end the notice of a young log?** With five days of Build logged, 5 minutes on another spot for 60 days ago removed the notice. Build's savings were still one week's losses divided by four.
5. **May a lead enable an engineer whom an admin has disabled?** They can. NOTES.md doesn't say who may disable or enable people.
6. **Should a week's refusal name the day that's full?** With 1,430 minutes on Tuesday, a week that's chosen by its Thursday only gets "That would make more than 24 hours in one day."

### What's called proved
These six slips were planted together in a copy, and `stet prove` still passed. The program has none of them, and README.md now says that these jobs are only tested.
- Logging saves the private note as its writer's name, which leads see.
- Giving a role doesn't ask for an admin.
- Disable enables.
- Editing an entry ignores the new minutes.
- A day counts as full at one hour.
- The Spots screen shows no losses for any spot.
