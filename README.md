# Technical Debt Tolls

A log of time lost to awkward code, which ranks cleanups by how soon each would pay for itself.

Engineers log the minutes that they lose to a trouble spot, with one press, or for every weekday of a week at once. Everyone sees the team's totals, without names. A lead proposes cleanups, each of which removes all or a percentage of some spots, ticks some to see what they cost and save together, commits to them, and marks them done. NOTES.md has the rules.

**In a very small team, the totals can give away who logged what.** They're exact, and they move within seconds of each entry. A lead with one engineer only has to subtract their own entries, and anyone who watches a total move may know who is at work.

## Starting it
It's written in Stet, and its tests and `stet run --watch` need Node 22.15 or later.

    ADMIN_EMAIL=you@example.com ADMIN_PASSWORD=… stet run --watch

Open http://127.0.0.1:8081 and sign in as that admin. Under Team, set the time zone and invite the others, since nobody can join uninvited. Until mail is set up, the server prints each invitation's link. Admins give out roles, and can demote or disable each other.

Disabling or demoting someone withdraws the invitations that they sent. **An invitation from a release that didn't save its sender is the exception, and stays.** So after upgrading, look under Team for anyone who is still invited, and withdraw their invitation or send it again, which makes it yours.

    stet prove --thorough
    stet test --thorough --scripts
    stet accept    # after changing a saved type

## What's proved and what's tested
The proofs are about the server and the payback sums. **All that the page shows and sends is only tested,** such as the figures that it sends with a plan, and the entries that it asks Undo to delete.

They cover calls that finish without a panic. They trust Stet's sign-in and its store, including that each id it gives is new. They take "today" as given, so finding it in the team's zone is only tested. That an allowed change is accepted is only proved where a rule below says so.

**Proved of every change** (src/rules.stet), and checked again on every save:
- Only its owner adds, changes or deletes an entry.
- An invitation is only ever put on record under the person who is making the change.
- Only a lead or an admin changes a trouble spot, a cleanup or the time zone. Anyone may add a spot.
- Time is only logged to an open spot, though an entry that's already on a closed one can be given other minutes or another day.
- No entry is given a day after today, or more than 364 days before it.
- A cleanup's spots exist, and a spot that has logged time or a cleanup isn't deleted. Finding a spot's cleanups is only tested.
- No spot is given another's name. Which spellings count as the same name is only tested.
- A cleanup moves one stage at a time, and only a proposal is edited or deleted.
- A spot that a done cleanup closed stays closed by that cleanup, until a lead reopens the spot or marks the cleanup as not done.
- A spot only counts as closed by a cleanup if that's done and lists it at 100%.
- The team's totals equal the sum of the entries.

The last two are also proved of a new server, and are checked on the saved data when a release starts.

**Proved of the figures for the Cleanups screen** (src/figures.stet, src/turns.stet, src/periods.stet and src/ranking.stet):
- A spot's losses are the minutes in everyone's entries for it, on the period's days and no others.
- Each cleanup is listed once, under its stage, with its cost.
- Cleanups take turns at a spot. Each saves its percentage of what those ahead have left, rounded down. A closed spot gives a proposal or a commitment nothing.
- Done cleanups go first, by their day and then as they were marked. Each takes only from losses up to its day, and its figures go by the period that ends then.
- At 100%, a done cleanup has a turn only while it keeps the spot closed. Under 100%, it has one only if the spot was open when it was marked done.
- Commitments go next, by when they were committed to, and proposals go last. Within one plan, cleanups go by cost and then by name. Ignoring case in those names is only tested.
- No lost minute is saved twice. At any spot, the done cleanups, the commitments and any plan together save no more than was lost there, over the days that their periods span.
- A plan and the commitments before it never promise more time than the open spots have cost.
- The commitments' savings add up to the committed total, to the minute, and the done cleanups' to the done total. Each total counts the cost of all its cleanups.
- At 100%, with no partial cleanup ahead, a cleanup saves all of a spot's losses or none. A done one saves them while it keeps the spot closed. Any other saves them if the spot is open and no commitment ahead lists it.
- The ranking goes by weeks to repay, then days, then the larger savings, with those that save nothing last. Among proposals, and among commitments, a later payback date is never above a sooner one.

**Proved of the payback sums** (share/payback.stet), which the page also uses as you tick cleanups:
- Cleanups together cost the sum of their hours. They take turns in the order that they're given, and never save more than was lost.
- There's a payback just when there are savings, and no payback date without them. A payback is the first day, and the first tenth of a week, by which the savings cover the cost.

**Proved of "Logged since"** (src/follow_up.stet): it adds up the first whole weeks after a given day, up to as many as the period has. A week only counts once it's over. That it's given the cleanup's day and spot is only tested.

**Proved of committing and finishing** (src/plans.stet):
- A lead's plan is accepted exactly when it has at least one cleanup and none twice, each is still the proposal that was sent, and its figures are still right. It then commits to those and no others. A refused plan changes nothing.
- Committing to a plan raises the committed total by exactly the plan's minutes, whatever the server's clock says.
- Finishing a cleanup saves today as its day, which stays fixed while it's done. It closes the cleanup's open spots that are at 100%, and no others.
- "Mark as not done" makes it the latest commitment, and leaves alone any spot that it hadn't closed. Whether each spot that it had closed reopens or passes to a later cleanup is only tested.

**Proved of closing and reopening** (src/spots.stet): a done cleanup only loses a spot that it keeps closed if the request quotes that spot and that cleanup's name. That the page has asked about it, and that no other done cleanup's savings fall, is only tested.

**Proved of logging** (src/entries.stet), unless the 24-hour limit below refuses it:
- A new entry for an open spot, on a day from 364 days ago to today, is accepted and saved as it was sent. That an edit saves what was typed is only tested, and so is that logging, editing or deleting one entry leaves your others alone.
- A week is accepted exactly when its spot is open, its Friday has come and its Monday is at most 364 days ago. It saves one entry for each weekday, with the full minutes and the note, and changes no other entry.
- A week's Undo is accepted exactly when every entry that it's asked to delete is yours, and is still as it was sent. It then deletes those and no others. A refused Undo changes nothing.

**Proved of out-of-date requests about a person** (src/standing.stet, src/rules.stet and src/main.stet):
- Giving a role, disabling, enabling and withdrawing an invitation are refused if that person's role or access has changed since the view that the request was sent with, even if it has been changed back. The compiler checks that no route has another way to do those things. When invitations go with their sender, it's the view of the sender that's checked.
- Disabling or demoting someone leaves no invitation on record as theirs, and leaves everyone else's records alone. That a record only goes once its guest has joined or been removed is checked on every save. It's only tested that each invitation is put on record, that its link stops working, that nobody else is removed, and whom the message names.
- Who may do them is only tested, including that only an admin gives roles. So is that they take effect, that each route passes on its sender's view, and the check on inviting someone again.

**Proved of privacy** (src/anonymity.stet, src/access.stet and src/main.stet):
- You learn nothing of other people's entries, beyond the totals, from any call about entries, spots, cleanups, plans, the calendar or your own name and role. Their entries and names make no difference to its reply or refusal, or to the spots, totals, cleanups and zone that it saves. The proof lists these calls, so a new one has to be added to it.
- Every route, including those for accounts and people, can only look up and read the entries of the user who called it. This trusts the rules, and the few functions in src/access.stet and src/entry_table.stet that fetch entries.
- It's only tested that your own calls don't save your note, or the fact that you logged something, where others can see it.
- This leaves out timing, and what someone can guess by watching a total move.

**Checked on every save, but not proved:** nobody logs over 24 hours for a day. That this refuses only a day that's really full is tested. A cleanup's cost, its percentages and its having a spot are checked as each request is read.

**Also only tested:** that a press which is sent twice is logged once, the Spots screen's figures, the labels on a cleanup's spots, the "Expected" figure, where that and "Logged since" show, that old cleanups open at 100%, the notice of a young log and a done cleanup's own, that names fit and that Undo and a plan's figures stay in sight, what a visitor is refused, and the rest of accounts.

src/model.tests compares the real server with a plain model on generated steps, src/standing.tests sends requests from views of any age, src/invitations.tests tries every link after generated changes of role and access, and src/anonymity.tests looks for a leak in what every route really sends. test/scale.mjs times saves and the Cleanups screen's figures on a full server.

Entries are hidden from the app's users, and not from whoever runs the server. Its files and its log say who made each change.

## Finding your way
- src/ is the server. Start at state.stet for the data, rules.stet for its rules, access.stet for who sees what and figures.stet for what the figures mean. The files whose names end in _lemmas only hold proofs.
- share/ has what both sides use, including the payback sums.
- site/src/ is the page, with a file for each screen. The .tests files in src/ drive it against the real server.

The page uses Stet's look, data_table, dialog, toasts, tabs, menus, combobox, avatar and icons. Its charts are drawn by hand, since there's no part for those. It leaves out tooltips, because the figures are printed where a phone can show them too, and shortcuts, because logging already takes one press.

## Putting it online
Stet's pages are experimental.

Back up before you upgrade from a release that had no percentages, or that didn't save who sent an invitation, since going back to it takes that backup. Cleanups that had no percentages open with every spot at 100%. Pages that were left open have to be reloaded.

For a hosting service, run `stet release --verify --target x86_64-linux-gnu` and then `stet deploy docker`, which adds a Dockerfile and out/backup. Ship everything in out/, and give it these settings. `stet doc DEPLOY BACKUPS` has the rest.
- HOST=0.0.0.0 serves other machines, and PORT is 8080 by default. HOSTS lists the names that people call it by, separated by commas, such as notes.example.com or a router's nas.lan or nas.fritz.box. The server refuses any other, apart from an address or a local name such as localhost.
- STET_BEHIND_PROXY=https says that a proxy in front of it handles TLS. With no proxy, as on a local network, set it to `none`. Passwords and cookies then travel unencrypted.
- DATA is the folder that it saves in, which has to be on a disk that lasts. After the first start, set DATA_THERE=1, so that it won't start empty if that disk is missing. Back it up with `out/backup --from FOLDER --to NEW_FOLDER`, and never with cp.
- ADMIN_EMAIL and ADMIN_PASSWORD add an admin. Use an address that's yours, since its mail can reset the password. If no admin can sign in, a new address adds another.
- SMTP is the mail relay's HOST:PORT, and SMTP_LOGIN is user:password@HOST if it needs a login. MAIL_FROM is the sender's address, and SITE_URL is where a mail's links lead. Without these nobody can be invited, since only `stet run` prints mail unasked.
