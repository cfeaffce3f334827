# Technical Debt Tolls

This web app keeps a team's log of the time that it loses to awkward code, and ranks cleanups by how soon each would pay for itself.

Engineers log the minutes that they lose to a trouble spot, such as a slow build. Everyone sees the team's totals, without names. A lead proposes cleanups, each of which removes all or a percentage of some spots. The lead can tick several to see what they cost and save together, commit to them, and mark them done. NOTES.md has the rules.

**In a very small team, the totals can give away who logged what.** They're exact, and they move within seconds of each entry. A lead with one engineer only has to subtract their own entries, and anyone who watches a total move may know who is at work. Whoever runs the server can also see who made each change, in its files and its log.

## Trying it
You need Stet, and Node 22.15 or later. Start the server from this folder. It saves in data/, and this example supposes that there's no such folder yet.

    ADMIN_EMAIL=you@example.com ADMIN_PASSWORD=a-long-password stet run --watch

1. Open http://127.0.0.1:8081, and sign in with that address and password.
2. Press **Report a spot**, name it Build, and press **Add spot**. Add Tests in the same way.
3. On Build's card, press **Other**, enter 480 minutes, and press **Log it**. Log 240 minutes to Tests too. Savings go by the last four weeks, so Build now costs 2h a week, and Tests 1h.
4. Under **Cleanups**, press **Propose a cleanup**. Name it Cache, give it 4 hours, choose Build, set its percentage to 50, and press **Propose it**.
5. Propose Overhaul too, with 15 hours, and both Build and Tests at 100%.
6. Tick both cleanups.

The list and the plan then show these figures.

| | Cost | Saves a week | Pays back in |
|-|-|-|-|
| 1. Cache | 4h | 1h | 4 weeks |
| 2. Overhaul | 15h | 3h | 5 weeks |
| A plan of 2 cleanups | 19h | 3h | 6.4 weeks |

The plan's payback date is 45 days from today. It saves 3h a week and not 4h, and says why: "Counted once: Build. Adding up the rows would overstate the savings by 1h a week."

Nobody can join uninvited, so go to **Team** to invite the others and to set the team's time zone. Until mail is set up, the server prints each invitation's link. Admins give out roles, and can demote or disable each other.

## What's proved and what's tested
These two commands run the proofs and the tests.

    stet prove --thorough
    stet test --thorough --scripts

### Proved
The proofs are about the server and the payback sums. They cover calls that finish without a panic, take today's date as given, and trust Stet's sign-in and its store.

- **Who changes what** (src/rules.stet). Only its owner adds, changes or deletes an entry. Only a lead or an admin changes an existing spot, a cleanup or the time zone. A cleanup moves one stage at a time, and only a proposal is edited or deleted.
- **Logging** (src/rules.stet and src/entries.stet). A new entry has to be for an open spot, and for today or one of the 364 days before it. A week is saved as five entries or not at all, and its Undo deletes all the entries that it lists or none. The team's totals equal the sum of the entries.
- **Privacy** (src/anonymity.stet). The calls about entries, spots, cleanups, plans and the calendar answer the same, whoever else logged the time in the totals and whatever their notes say.
- **Savings** (src/figures.stet). Cleanups take turns at a spot, and each saves its percentage of what those ahead have left. No lost minute is saved twice. The committed rows add up to their total, and so do the done ones.
- **Payback** (share/payback.stet and src/ranking.stet). A payback is the first day, and the first tenth of a week, by which the savings cover the cost. Cleanups are ranked by it, and one with no savings comes last and has no date.
- **Plans** (src/plans.stet). A plan is only committed to if its proposals and its figures are still the ones that were sent. The committed total then rises by exactly the plan's savings. Finishing a cleanup closes its open spots that are at 100%, and no others.
- **Out-of-date requests** (src/standing.stet and src/spots.stet). Giving a role, disabling, enabling and withdrawing an invitation are refused if that person's role or access has changed since the view that was sent. Reopening a spot only takes it from a done cleanup that the request names.
- **Invitations** (src/standing.stet). Disabling or demoting someone leaves no invitation on record as theirs.

### Checked as it runs, but not proved
Every save checks that nobody has logged over 24 hours for one day. A cleanup's cost, its percentages and its having a spot are checked as each request is read.

### Only tested
Everything else is only tested. That includes:
- all that the page shows and sends, including its layout, the figures that it sends with a plan and the entries that it asks Undo to delete
- finding today in the team's zone, and which spellings count as the same name
- that an edit saves what was typed, and that a press which is sent twice is logged once
- that your own calls don't save your note where others can see it
- the Spots screen's figures, the labels on a cleanup's spots, and a done cleanup's "Expected" figure
- who may invite, disable or give a role to whom, that those changes take effect, and that a withdrawn invitation's link stops working

Most tests drive the real page against the real server. src/model.tests compares the server with a plain model on generated steps, and test/scale.mjs times a full server.

## Finding your way
- src/ is the server. state.stet has the data, rules.stet its rules, and access.stet who sees what. ledger.stet explains how cleanups share the losses. The files whose names end in _lemmas only hold proofs.
- site/src/ is the page, with a file for each screen.
- share/ has what both sides use, including the payback sums.
- AGENTS.md says what to keep in mind when you change any of it.

The page uses Stet's look, data_table, dialog, toasts, tabs, menus, combobox, avatar and icons. Its charts are drawn by hand, since there's no part for those. It leaves out tooltips, because the figures are printed where a phone can show them too, and shortcuts, because logging already takes one press.

## Putting it online
Stet's pages are experimental.

`stet release --target x86_64-linux-gnu` proves and tests the app, and writes it to out/. Ship everything in that folder, and run out/main with these settings.
- HOST=0.0.0.0 serves other machines, and PORT is 8080 by default. HOSTS lists the names that people call it by, separated by commas, such as tolls.example.com. The server refuses any other, apart from an address or a local name such as localhost.
- STET_BEHIND_PROXY=https says that a proxy in front of it handles TLS. With no proxy, as on a local network, set it to `none`. Passwords and cookies then travel unencrypted.
- DATA is the folder that it saves in, which has to be on a disk that lasts. After the first start, set DATA_THERE=1, so that it won't start empty if that disk is missing.
- ADMIN_EMAIL and ADMIN_PASSWORD add an admin. Use an address that's yours, since its mail can reset the password. If no admin can sign in, a new address adds another.
- SMTP is the mail relay's HOST:PORT, and SMTP_LOGIN is user:password@HOST if it needs a login. MAIL_FROM is the sender's address, and SITE_URL is where a mail's links lead. Without these nobody can be invited, since only `stet run` prints mail unasked.

For a Dockerfile and a backup tool, add `--verify` to that command, and then run `stet deploy docker`. Both need Stet's extra tools, which are a separate download. Back up the data with `out/backup --from FOLDER --to NEW_FOLDER`, and never with cp.

### Upgrading
Back up before you upgrade from a release that had no percentages, or that didn't save who sent an invitation, since going back to it takes that backup. Cleanups that had no percentages open with every spot at 100%. Pages that were left open from such a release have to be reloaded.

**An invitation from a release that didn't save its sender isn't withdrawn when that sender is disabled or demoted.** So after upgrading, look under Team for anyone who is still invited. Withdraw their invitation, or send it again, which makes it yours.
