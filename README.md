# Technical Debt Tolls

A log of time lost to awkward code, which ranks cleanups by how soon each would pay for itself.

Engineers log the minutes that they lose to a trouble spot, with one press, or for every weekday of a week at once. Everyone sees the team's totals, without names. A lead proposes cleanups, each of which removes all or a percentage of some spots, ticks some to see what they cost and save together, commits to them, and marks them done. NOTES.md has the rules.

**In a very small team, the totals can give away who logged what.** They're exact, and they move within seconds of each entry. A lead with one engineer only has to subtract their own entries, and anyone who watches a total move may know who is at work.

## Starting it
It's written in Stet, and its tests and `stet run --watch` need Node 22.15 or later.

    ADMIN_EMAIL=you@example.com ADMIN_PASSWORD=… stet run --watch

Open http://127.0.0.1:8081 and sign in as that admin. Under Team, set the time zone and invite the others, since nobody can join uninvited. Until mail is set up, the server prints each invitation's link. Admins give out roles, and can demote or disable each other.

    stet prove --thorough
    stet test --thorough --scripts
    stet accept    # after changing a saved type

## What's proved and what's tested
The proofs are about calls that return. They trust Stet's store and sign-in, and take "today" as given. Finding it in the team's zone is only tested.

**Proved for every mutation** (src/rules.stet), and checked again on every save:
- Only its owner adds, changes or deletes an entry.
- Only a lead or an admin changes a trouble spot, a cleanup or the time zone. Anyone may add a spot.
- Time is only logged to an open spot, and no entry is given a day after today or more than 364 days before it. An entry that's already on a closed spot can still be given other minutes or another day. Correcting an entry that has grown older than that is only tested.
- A cleanup's spots exist, and a spot that has a total or a cleanup isn't deleted. Finding a spot's cleanups is only tested.
- No spot is given another's name. Which spellings count as the same name is only tested.
- A cleanup moves one stage at a time, and only a proposal is edited or deleted.
- A cleanup that's done keeps each spot that it removed, until a lead reopens that.
- The totals stay equal to the sum of the entries.
- A spot is only ever removed by a cleanup that's done and lists it at 100%.

The last two are also proved of a new server. Rows that another release saved are checked when this one starts.

**Proved of the board that the server sends** (src/figures.stet, src/turns.stet, src/periods.stet and src/ranking.stet):
- A spot's losses are the minutes in everyone's entries for it, on the period's days and no others.
- Each cleanup is listed once, under its stage, with its cost.
- At each of its spots, a cleanup saves its percentage of what those ahead have left, rounded down. A closed spot gives a proposal or a commitment nothing.
- Done cleanups go first, by their day and then as they were marked. Each takes only from losses up to its day, and its row goes by the period that ends then. At 100% it has a turn only while it keeps the spot closed, and under 100% only where it left the spot open.
- Commitments go next, by when they were committed to, then by cost, then by name. Ignoring case in those names is only tested. A proposal goes last, and a plan's go by cost and then by name.
- No lost minute is saved twice. At any spot, the done rows, the committed rows and any plan together save no more than was lost there, from the start of the earliest of their periods to the end of the latest.
- The committed cleanups' savings add up to the committed total, to the minute, and the done ones' to the done total. Each total counts every cleanup's cost.
- At 100%, with no partial cleanup ahead, a done cleanup saves all that a spot which it keeps closed had cost. Any other saves all that an open spot costs, or nothing if a commitment ahead lists it.
- The ranking goes by weeks to repay, then days, then the larger savings, with those that save nothing last. Among proposals, and among commitments, a later payback date is never above a sooner one.

**Proved of the sums that the page shares** (share/payback.stet):
- Cleanups together cost the sum of their hours. At each spot, each saves its percentage of what those before it left, rounded down, so they never save more than was lost. That the page gives them in the board's order is only tested.
- There's a payback just when there are savings, and no payback date without them. A payback is the first day, and the first tenth of a week, by which the savings cover the cost.

**Proved of "Logged since"** (src/follow_up.stet): it adds up the first whole weeks after a given day that are over, up to the period's number, and there's none until one is. That the board gives it the cleanup's day and spot is only tested.

**Proved of single mutations** (src/plans.stet and src/entries.stet):
- A plan is accepted exactly when it ticks some cleanups, once each, all of them are still the proposals that it quotes, and its figures are today's. It then commits to those and no others, and otherwise changes nothing. That the page sends the figures that it showed is only tested.
- Committing to a plan raises the committed total by exactly the plan's minutes, whatever the server's clock says.
- A plan and the commitments before it never promise more time than the open spots have cost.
- Finishing a cleanup saves today as its day, which stays fixed while it's done, and counts as marked after every other. It closes its open spots at 100% and no others, and gets a turn at just those under 100% that were open. Undoing that makes it the latest commitment, and only affects spots that it removed. Whether each of those reopens or passes to a later cleanup is only tested.
- An entry for an open spot and a day from 364 days ago to today is saved as it was sent, unless it overfills the day.
- A week is accepted exactly when its spot is open, its Friday has come and its Monday is at most 364 days ago, unless it overfills a day. Its reply lists one entry for each weekday of the chosen day's week, with the full minutes and the note. Those are saved and no other entry changes, trusting the store to give each a new id.
- A week's Undo is accepted exactly when every entry that it quotes is the caller's and is still as quoted. It then deletes those and no others, and otherwise changes nothing. That the page quotes just what the press logged is only tested.

**Proved of roles and access** (src/standing.stet, src/rules.stet and src/main.stet):
- Giving a role, disabling, enabling and withdrawing an invitation only succeed if the request quotes that person as they are now, with their count of changes. Each real change adds one to that count, which never goes down.
- The compiler checks that routes only do those things through that one function. That each route passes on what its sender saw, that a current request is accepted, and the check on inviting someone again, are only tested.

**Proved of privacy** (src/anonymity.stet, src/access.stet and src/main.stet):
- So long as the totals are the same, other people's entries and names make no difference to the reply or the refusal of any query or mutation about entries, spots, cleanups, plans or the calendar, or to what it saves for the team to see. Nor do they to `account.me`, or to whether your day is over 24 hours. The proof lists these calls, so a new one has to be added to it.
- Every route, including those for accounts and people, can only look up the entries of the user who called it, and only that user can open them. The compiler checks the first of those. It trusts the few functions in src/entry_table.stet, and the rules.
- This leaves out timing, and what someone can guess by watching a total move.

**Checked on every save, but not proved:** nobody logs over 24 hours for a day. A cleanup's cost, its percentages and its having a spot are checked as each request is read.

**Only tested:** that other allowed changes get saved, that a press which is sent twice is logged once, the total in its message, the Spots screen's choice of weeks, the labels on a cleanup's spots, where "Expected" and "Logged since" show, the expected figure, that old cleanups open at 100%, the notice of a young log, what a visitor is refused, the rest of accounts and roles, and all that the page shows. src/model.tests compares the real server with a plain model on generated steps, src/standing.tests sends requests from views of any age, and src/anonymity.tests looks for a leak in what every route really sends. test/scale.mjs times saves and the board on a full server.

Entries are hidden from the app's users, and not from whoever runs the server. Its files and its log say who made each change.

## Finding your way
- src/ is the server. Start at state.stet for the data, rules.stet for its rules, access.stet for who sees what and figures.stet for what the figures mean. The files whose names end in _lemmas only hold proofs.
- share/ has what both sides use, including the payback sums.
- site/src/ is the page, with a file for each screen. The .tests files in src/ drive it against the real server.

The page uses Stet's look, data_table, dialog, toasts, tabs, menus, combobox, avatar and icons. Its charts are drawn by hand, since there's no part for those. It leaves out tooltips, because the figures are printed where a phone can show them too, and shortcuts, because logging already takes one press.

## Putting it online
Stet's pages are experimental.

Back up before you upgrade from a release that had no percentages. Its cleanups open with every spot at 100%, but going back to it takes that backup. Pages that were left open have to be reloaded.

For a hosting service, run `stet release --verify --target x86_64-linux-gnu` and then `stet deploy docker`, which adds a Dockerfile and out/backup. Ship everything in out/, and give it these settings. `stet doc DEPLOY BACKUPS` has the rest.
- HOST=0.0.0.0 serves other machines, and PORT is 8080 by default. HOSTS lists the names that people call it by, separated by commas, such as notes.example.com or a router's nas.lan or nas.fritz.box. The server refuses any other, apart from an address or a local name such as localhost.
- STET_BEHIND_PROXY=https says that a proxy in front of it handles TLS. With no proxy, as on a local network, set it to `none`. Passwords and cookies then travel unencrypted.
- DATA is the folder that it saves in, which has to be on a disk that lasts. After the first start, set DATA_THERE=1, so that it won't start empty if that disk is missing. Back it up with `out/backup --from FOLDER --to NEW_FOLDER`, and never with cp.
- ADMIN_EMAIL and ADMIN_PASSWORD add an admin. Use an address that's yours, since its mail can reset the password. If no admin can sign in, a new address adds another.
- SMTP is the mail relay's HOST:PORT, and SMTP_LOGIN is user:password@HOST if it needs a login. MAIL_FROM is the sender's address, and SITE_URL is where a mail's links lead. Without these nobody can be invited, since only `stet run` prints mail unasked.
