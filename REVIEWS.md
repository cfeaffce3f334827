# Reviews

## 8 January 2027, of cb085d2
One small bug was found. No entry was lost, doubled or shown to the wrong person, and nothing panicked.

### What was tried
- **Weeks and Undo, on the page:** lost, late and repeated requests, a double press, leaving or changing the form during a save, pressing again after a restart, Undo while offline or beside another press, and a page left open overnight.
- **The built server:** visitors and other people's entries, the edges of the allowed days, odd names and zones, 30 weeks racing for one day's 24 hours, and a kill during 2,500 weeks' saves.
- **Cleanups and people:** the largest and smallest costs, odd numbers in the fields, a plan over two pages of proposals, out-of-date invitations, and a demotion while a screen is open.
- **Size and upgrading:** 15,000 entries, 300 spots and 200 cleanups, saved by the release before percentages. Every figure survived, and Chromium opened each screen in about half a second or less.

### Bug: a done cleanup loses the notice of a young log, while its figures still need it
**Input.** The period is 4 weeks, and nothing is logged before Monday 1 March 2027. On Friday 5 March, log 60 minutes to Build for every weekday of that week. Commit to Cache (4h, Build 50%), and mark it done that day. It works exactly as planned, so log 30 minutes for every weekday of the next three weeks. Open the Done tab on 28 March.

**The right answer.** The screen says that the log only goes back to 1 March. NOTES.md says that it does so when the log is younger than the period that savings are divided by. Cache's period is the 4 weeks up to 5 March, of which the log has just five days.

**What it did.** The notice is there on 27 March and gone on 28 March, with the same figures: "38m" saved a week, "6.4 weeks" to pay back, and "Build: 38m a week expected. 2h 30m a week logged since, over 3 weeks." So a cleanup that halved 5h a week looks as if it failed, and nothing says why. That goes for any cleanup that's finished in a team's first weeks.

### For the owner to decide
Each of these was seen, and none breaks a written rule. The questions that the owner has already settled are left out.
1. **Should the current week be logged before its Friday?** On a Wednesday, ticking the box and pressing "Log it" is refused: "That week's Friday hasn't come yet". So the form's own day fails from Monday to Thursday. This is the open question in NOTES.md.
2. **Should Reopen ask first, if a done cleanup closed the spot?** One press took a done cleanup from 25m a week to "No savings", and closing the spot again didn't bring that back. "Mark as not done" asks before a like loss.
3. **Should "It's done" be refused if a spot has reopened during its question?** The question said "Its trouble spots are already closed." Build was then reopened from elsewhere, and "It's done" closed it again without a word.
4. **Should one old entry end the notice of a young log?** With five days of Build logged, 5 minutes on another spot for 60 days ago removed the notice. Build's savings were still one week's losses divided by four.
5. **May a lead enable an engineer whom an admin has disabled?** They can. NOTES.md doesn't say who may disable or enable people.
6. **Should a week's refusal name the day that's full?** With 1,430 minutes on Tuesday, a week that's chosen by its Thursday only gets "That would make more than 24 hours in one day."

### What's called proved
These six slips were planted together in a copy, and `stet prove` still passed. The program has none of them, and README.md now says that these jobs are only tested.
- Logging saves the private note as its writer's name, which leads see.
- Giving a role doesn't ask for an admin.
- Disable enables.
- Editing an entry ignores the new minutes.
- A day counts as full at one hour.
- The Spots screen shows no losses for any spot.

## 8 January 2027, a second review, of 41569a0
This one looked where the first didn't. It found two bugs, which both put something that a user needs out of sight. Each was seen in a scene, and again in Chromium on the built server. It found no wrong figure, no lost or leaked entry, and no panic. The code hasn't changed since the first review, so that one's bug is still open.

### What was tried
- **Screens:** widths from 320 to 1,920 pixels, long names and notes, dark mode, bad addresses, sorting, searching and filtering, a decimal comma, and browsers in other languages and zones.
- **Changes that meet:** two tabs that add or remove one proposal's spots, a Delete whose row changes during its question, proposing and committing on a bad network, and a change of zone that turns today back.
- **Accounts:** invitations that are expired, disabled, sent again or just accepted, a lost reply to a new password, a session that ends with a private note on the screen, someone else signing in there, and an ADMIN_EMAIL that's already a member's.
- **The built server and its disk:** invitations through a relay that's down until after a kill, a request that another person replays, posts as from another site, notes in the log, and a data file that's damaged, cut short or missing. A full or failing disk was tried in a scene.

### Bug 1: from 640 to 768 pixels wide, the plan's cost and savings are hidden behind the navigation
**Input.** Open Cleanups at 768 × 1,024, as on an upright tablet, or at 667 × 375, as on a phone that's turned sideways. Have enough proposals to fill the screen, such as eight, and tick the first.

**The right answer.** The plan's cost and weekly savings are in sight. NOTES.md says that they stay so "on a screen that's too narrow for the plan to be beside the proposals", and the owner asked for that so as not to "tick blind".

**What it did.** Nothing of the plan shows. The bar with those figures is wholly covered by the navigation at the foot of the screen, and the plan itself is below the whole list. That was so at each width tried from 640 to 768. At 639 and at 769 the bar shows.

### Bug 2: Undo is off the screen if a spot is named by a long path
**Input.** Report a spot called `src/main/java/com/acme/billing/legacy/InvoiceReconciler.java`. That's 60 of the 80 characters allowed, and SPEC.md gives "a confusing module" as an example of a spot. Press its "+5m".

**The right answer.** The message has an Undo that can be pressed. NOTES.md says that "Undo is offered for ten seconds", and it is for a spot called Build.

**What it did.** The name runs out of the message and off the screen, and takes Undo with it. At widths of 390, 1,280 and 1,920, the button starts 52 pixels past the right edge, and scrolling sideways doesn't bring it in. The entry can still be deleted under My entries. With `services/payments/legacy/InvoiceReconciler.java`, of 47 characters, less than half of the button is on the screen.

Such a name also makes the Cleanups screen scroll sideways once two ticked cleanups share the spot. On a phone, a longer one was cut off in the title of the "Other" form, and in the label of a cleanup's percentage.

### For the owner to decide
Each of these was seen, and none breaks a written rule.
1. **Should disabling an admin end the invitations that they sent?** An admin invited a spare address as an admin, and was then disabled. The link still worked, and gave a new admin, who may disable the rest. The Team screen lists an invitation, but not who sent it.
2. **Should "Logged since" count weeks in which the spot was closed?** Half (Build 50%) was done, and a lead closed Build that day and reopened it five weeks later. The row said "1h a week expected. 0m a week logged since, over 4 weeks." That reads as a success, though nobody could log to Build in those weeks.
3. **Should a cleanup get no savings if its spot was closed by hand just before?** A lead who closes Build because it's fixed, and then marks Cache as done, gets "No savings". The other order gives 2h a week. The question only says "Its trouble spots are already closed."
4. **Should a time zone be found by its usual spelling?** "America/New_York" is refused with "Choose one of the options", and "New_York" finds nothing. "New York" finds it.
