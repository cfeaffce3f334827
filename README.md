# Technical Debt Tolls

A log of time lost to awkward code, which ranks cleanups by how soon each would pay for itself.

Engineers log the minutes that they lose to a trouble spot, with one press. Everyone sees the team's totals, without names. A lead proposes cleanups, ticks some to see what they cost and save together, commits to them, and marks them done. NOTES.md has the rules, and the questions that the brief left open.

## Starting it
It's written in Stet, and its tests and `stet run --watch` need Node 22.15 or later.

    ADMIN_EMAIL=you@example.com ADMIN_PASSWORD=… stet run --watch

Open http://127.0.0.1:8081 and sign in as that admin. Under Team, set the time zone and invite the others, since nobody can join uninvited. Until mail is set up, the server prints each invitation's link. Admins give out roles, and can demote or disable each other.

    stet prove --thorough
    stet test --thorough --scripts
    stet accept    # after changing a saved type

## What's proved and what's tested
**Proved for every mutation** (src/rules.stet), and checked again on every save:
- Only its owner adds, changes or deletes an entry.
- Only a lead or an admin changes a trouble spot, a cleanup or the time zone.
- Time is only logged to an open spot, and for no day after today. Finding today in the team's zone is only tested.
- A cleanup's spots exist, and a spot that has a total or a cleanup isn't deleted. Finding a spot's cleanups is only tested.
- A cleanup moves one stage at a time, and only a proposal is edited or deleted.

**Proved of the figures** (share/payback.stet and src/ranking.stet):
- Cleanups together cost the sum of their hours, and save each of their spots' losses exactly once, so never more than was lost.
- There's a payback just when there are savings, and no payback date without them. A payback is the first day, and the first tenth of a week, by which the savings cover the cost.
- The ranking has each cleanup once, in order of weeks to repay, with those that save nothing last.

**Proved of privacy** (src/anonymity.stet, src/access.stet and src/main.stet):
- The queries behind the Spots and Cleanups screens give the same answers whatever the entries and people's names are, so long as the totals are the same.
- A query can only open an entry through one function, which shows it to its owner and nobody else.

**Checked on every save, but not proved:** the totals are the sum of the entries, nobody logs over 24 hours for a day, and no two spots have the same name.

**Only tested:** which losses go into the figures (the period, closed spots and earlier commitments), that a commitment is to the figures that the lead saw, that finishing a cleanup closes its spots, that no other route hints at who logged what, that allowed changes do get saved, accounts, and all that the page shows.

Entries are hidden from the app's users, and not from whoever runs the server. Its files and its log say who made each change.

## Finding your way
- src/ is the server. Start at state.stet for the data, rules.stet for its rules and access.stet for who sees what.
- share/ has what both sides use, including the payback sums.
- site/src/ is the page, with a file for each screen. The .tests files in src/ drive it against the real server.

The page uses Stet's look, data_table, dialog, toasts, tabs, menus, combobox, avatar and icons. Its charts are drawn by hand, since there's no part for those. It leaves out tooltips, because the figures are printed where a phone can show them too, and shortcuts, because logging already takes one press.

## Putting it online
Stet's pages are experimental.

For a hosting service, run `stet release --verify --target x86_64-linux-gnu` and then `stet deploy docker`, which adds a Dockerfile and out/backup. Ship everything in out/, and give it these settings. `stet doc DEPLOY BACKUPS` has the rest.
- HOST=0.0.0.0 serves other machines, and PORT is 8080 by default. HOSTS lists the names that people call it by, separated by commas, such as notes.example.com or a router's nas.lan or nas.fritz.box. The server refuses any other, apart from an address or a local name such as localhost.
- STET_BEHIND_PROXY=https says that a proxy in front of it handles TLS. With no proxy, as on a local network, set it to `none`. Passwords and cookies then travel unencrypted.
- DATA is the folder that it saves in, which has to be on a disk that lasts. After the first start, set DATA_THERE=1, so that it won't start empty if that disk is missing. Back it up with `out/backup --from FOLDER --to NEW_FOLDER`, and never with cp.
- ADMIN_EMAIL and ADMIN_PASSWORD add an admin. Use an address that's yours, since its mail can reset the password. If no admin can sign in, a new address adds another.
- SMTP is the mail relay's HOST:PORT, and SMTP_LOGIN is user:password@HOST if it needs a login. MAIL_FROM is the sender's address, and SITE_URL is where a mail's links lead.
