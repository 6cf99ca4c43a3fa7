# Did This Page Help

A help center where a rewrite names the complaints that it should cure, and later readers show whether it did.

- **Readers** mark an article as helpful, or say why it failed. They can see what came of each complaint, and are asked whether the cure worked.
- **Writers** get the articles ranked by standing complaints. They rewrite one with its complaints beside it, and tick the reasons that they mean to cure. Those complaints are set aside, and a reason that comes back is flagged.
- **Admins** give out the roles. Any admin can demote or disable another.

NOTES.md has the rules in full, and the open questions.

## Starting it

    ADMIN_EMAIL=you@example.com ADMIN_PASSWORD=a-long-password stet run --watch

Open http://127.0.0.1:8081, sign in, and press New article on the Ranking screen. Nobody can rate their own version, so join as a reader in another browser. The code to join is printed in place of being mailed. The server starts with no settings too, but then there's nobody who can write.

`stet prove` checks the proofs, and `stet test --scripts` runs the tests, which need Node 22.15 or later, Chromium and Python 3.

## What's proved

For every change that the server can make (src/state.stet):
- A reader has at most one verdict per version. Only they can give or alter it, and nobody can remove it.
- A verdict on a replaced version can't change, and nobody rates a version that they wrote.
- Each verdict records which version was current when it came.
- Only a writer or an admin changes an article, and a saved version and its ticks never change.

For any complaint and any list of rewrites (src/cures.stet):
- It's set aside if, and only if, a rewrite that came after it ticks its reason.
- It counts as a failed cure if, and only if, its version was still current and its reason was ticked in that version or an earlier one.
- A rewrite that doesn't tick its reason can neither set it aside nor take down its flag.

The ranking's sort is proved to put the most standing complaints first, and to lose no article (src/ranking.stet).

## What's only tested

- That a valid verdict or rewrite is accepted, and is saved as it was sent.
- Fetching an article's verdicts and rewrites, and adding them up into counts and flags. That's compared with a separate model, and with figures that were worked out by hand.
- That only writers see the complaints, and that no reply says who made one. Whoever runs the server can still find that in its files, and a comment or its time may give someone away.
- The page, including that a verdict goes to the version on screen.
- Archiving, search, the day's grace for a replaced version, races, lost replies and restarts.

## The code

Start with src/state.stet, src/cures.stet and src/access.stet. The page starts in site/src/app.stet.

No count is stored, so the ranking reads every verdict. With test/large.py's 200 articles and 3,000 verdicts, that took about 25 ms.

The page uses Stet's look, data_table, diff_view, combobox, dialog, menus, tabs and toasts. It leaves out panes, since the editor's columns have to stack on a phone, and tooltips and shortcuts, since its few controls are labeled. A reader's own verdicts and an article's versions are lists and not data tables, since they're read in order. Stet has no part for Markdown here, so site/src/formatting.stet reads the little that an article needs.

## Putting it online
Stet's pages are experimental, and `stet doc KNOWN.pages` lists their known bugs.

For a hosting service, run `stet release --verify --target x86_64-linux-gnu` and then `stet deploy docker`, which adds a Dockerfile and out/backup. Ship everything in out/, and give it these settings. `stet doc DEPLOY BACKUPS` has the rest.
- HOST=0.0.0.0 serves other machines, and PORT is 8080 by default. HOSTS lists the names that people call it by, separated by commas, such as notes.example.com or a router's nas.lan or nas.fritz.box. The server refuses any other, apart from an address or a local name such as localhost.
- STET_BEHIND_PROXY=https says that a proxy in front of it handles TLS. With no proxy, as on a local network, set it to `none`. Passwords and cookies then travel unencrypted.
- DATA is the folder that it saves in, which has to be on a disk that lasts. After the first start, set DATA_THERE=1, so that it won't start empty if that disk is missing. Back it up with `out/backup --from FOLDER --to NEW_FOLDER`, and never with cp.
- ADMIN_EMAIL and ADMIN_PASSWORD add an admin. Use an address that's yours, since its mail can reset the password. If no admin can sign in, a new address adds another.
- SMTP is the mail relay's HOST:PORT, and SMTP_LOGIN is user:password@HOST if it needs a login. MAIL_FROM is the sender's address, and SITE_URL is where a mail's links lead.
