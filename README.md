# Did This Page Help

This is a help center that shows whether a rewrite worked. Readers say why an article failed them, a writer names the complaints that a rewrite should cure, and later readers show whether those really went away.

## How it works

Anyone can read the articles, and anyone can join as a **reader**. A reader gives a **verdict** on the version that they read. It either says that the page helped, or is a **complaint** with a reason, such as Outdated or Unclear. They can withdraw a complaint later.

A **writer** who rewrites an article **ticks** the reasons that they mean to cure, and each tick is called a **cure**. The earlier complaints with those reasons are **set aside**. A complaint is **standing** until it's set aside or withdrawn, and articles are ranked by their standing complaints.

If a reader raises a ticked reason again, on that version or a later one, the reason is **flagged** for as long as their complaint stands. A verdict is **late** if its version had already been replaced when it came. A late complaint stands like any other, but never raises a flag.

Each article's **report** says how its cures have turned out. A cure is tested by the verdicts on its version and later ones, until its reason is ticked again, leaving out any that are late or withdrawn. It reads "Raised again" as soon as one of them raises its reason. Otherwise it's "Untested" with none, "Too early to tell" with one to four, and "Held" with five or more.

Writers can also go back to an earlier version, archive an article, and start a conversation with a complaint's reader, who stays anonymous. An **admin** is a writer who also gives out roles, and can demote or disable anyone else. NOTES.md has the detailed rules.

## Try it

With Stet installed, run this in the project's folder:

    ADMIN_EMAIL=you@example.com ADMIN_PASSWORD=a-long-password stet run --watch

When it's ready, open http://127.0.0.1:8081 in two windows, one of them private. You need two accounts, since nobody can rate their own article.

1. **Publish.** In the first window, press "Sign in or join", and sign in with that address and password. Press "Ranking" and then "New article". Enter the title `Wi-Fi`, the topic `Network` and the text `Pick Office.`, and press "Publish".
2. **Complain.** In the private window, press "Sign in or join" and then "Create an account". Enter another address, a name and a long password, and press "Join". The code is printed in your terminal in place of being mailed, so enter it and press "Join" again. Open "Wi-Fi", and press "No", "Outdated" and "Send".
3. **Rewrite with a tick.** In the first window, press "Rewrite". Change the text to `Pick Guest.`, tick "Outdated", and press "Publish the rewrite". The report says "Version 2 set aside 1 complaint."
4. **Complain again.** In the private window, press "Show the new version", and then "No", "Outdated" and "Send".
5. **See the flag.** In the first window, the cure now reads "Raised again". Press "Ranking", and Wi-Fi is flagged with "“Outdated” is back, in 1 verdict".

## What's proved

`stet prove` shows that these hold for every input.

- **Verdicts belong to their readers.** A reader has at most one per version. Only they can give, change or withdraw it, and nobody can remove it. Once its version is replaced, it can only be withdrawn, and a late one has to come within 24 hours of that. Nobody rates an article after saving a version of it. A verdict that these rules allow on a published article is accepted, and saved as it was sent.
- **History stays as it was.** Only a writer changes an article, and a saved version and its ticks never change. A rewrite is saved with just the ticks that were sent, and if it has any, it changes the title or the text by more than spacing. An archived article takes no verdicts, rewrites or messages.
- **Complaints are set aside and flagged just as described above.** So a rewrite can't lose a complaint or a flag without ticking its reason, and no cure is blamed for what was said of an older version.
- **The writers' figures are true.** The counts and flags in the ranking, the report and the editor are those of the saved verdicts and ticks, and so are the scores and each cure's outcome. The ranking has each published article once, with the most standing complaints first.
- **Going back hides nothing.** It adds one version with exactly the chosen title, topic and text. It never sets aside a complaint about that version or an earlier one, and never brings one back. It never ticks a reason that the same words have had, unless that complaint was withdrawn. It proposes every other reason that has standing complaints, unless only spacing or the topic would change.
- **Conversations only grow.** Each message is saved as it was sent, from a writer in their own name or from the complaint's reader. None changes a verdict or an article.
- **Readers are anonymous.** No query about articles, verdicts or conversations says who gave someone else's verdict, even by an order, a count or a refusal. None shows a conversation to another reader.

The proofs trust Stet's store and its sign-in, and take a reader's word for which version they read. They cover this build's changes, and not rows that were already saved, and they let the server give an earlier build's verdict its number. They end at the server's reply, and say nothing of a request that panics, or of speed.

## What's only tested

`stet test --scripts` runs the tests, which need Node 22.15 or later, Chromium and Python 3. They follow the example above, and compare the server with a separate model after every step of random histories.

- The whole page is only tested. That includes drafts, formatting, links that can't run a script, sending a verdict to the version that was read, and sending the ticks that a confirmation named.
- The proofs rely on the code that tells words from spacing, which is only tested.
- Tests alone cover the report's list of complaints, the editor's comments, what a reader is told of their own verdicts, and which conversations count as unopened.
- Tests show that a valid article, rewrite or first message is accepted, and that an article's words are saved as they were sent.
- They show that each role is refused the routes above it, that no mutation or query about accounts gives a reader away, and that no reply says when someone else joined.
- They also cover accounts, invitations, search, archiving, races, lost replies, restarts, and opening an earlier build's data.

The limits on text are checked on every call. So are the rules that only an admin sets someone else's name, and that no two verdicts can share a conversation.

## Limits

**The figures can be gamed or misread.**
- Any change but spacing is enough for a tick, even a comma or an invisible character, and nobody has to approve it. A writer who pastes old words into the editor escapes the rules for going back.
- A writer can join under other addresses and praise their own cure, or talk a reader out of a fair complaint.
- "Held" counts verdicts, so one reader who rates five versions is enough. A cure can also read "Held" once it has been undone, when all its readers had other complaints, or beside late complaints.
- The same complaint about two versions counts twice. The server can't tell who had a version open, so a direct caller can add a late complaint for each recent version.
- A flag lasts through a rewrite that mends the fault but doesn't tick it.
- Whatever an earlier build saved still counts, even if today's rules would refuse it.

**A reader can still be recognized.**
- Writers see when a complaint or a message came, and an admin can watch a newcomer appear just before it. Whoever runs the server can find a reader in its files or its log.
- Nobody can take back a message that gives its reader away, and either side can fill a conversation.

**The page has some known faults.**
- The ranking's topic filter offers `Billing` and `billing` separately.
- The report says "No changes" of renumbered steps. It shows steps that were typed 1, 1, 1 that way, where readers see 1, 2, 3.
- "Show the new version" drops a half-typed complaint.
- A reader isn't asked which version they read if they rate in another tab, or if they reload while the browser's storage is full.
- Indented sub-steps are misnumbered, paired `**` is always bold, and a link to `www.example.com` stays on this site.

**Nothing is cached,** so the ranking reads every verdict. With 200 versions and 20,000 verdicts on one article, the slowest query about it took about a tenth of a second. test/large.py allows half a second.

## The code

The server is in src/ and the page is in site/. AGENTS.md says where to start.

The page uses Stet's look, data_table, diff_view, combobox, dialog, menus, tabs and toasts. It leaves out panes, since the editor's columns have to stack on a phone, and tooltips and shortcuts, since its few controls are labeled. Verdicts, versions, messages and waiting answers are plain lists, since they're read in order. Stet has no part for Markdown here, so site/src/formatting.stet reads the little that an article needs.

## Putting it online

Stet's pages are experimental. For a hosting service, run `stet release --verify --target x86_64-linux-gnu` and then `stet deploy docker`, which adds a Dockerfile and out/backup. Ship everything in out/, and give it these settings. `stet doc DEPLOY BACKUPS` has the rest.
- HOST=0.0.0.0 serves other machines, and PORT is 8080 by default. HOSTS lists the names that people call it by, separated by commas, such as notes.example.com or a router's nas.lan or nas.fritz.box. The server refuses any other, apart from an address or a local name such as localhost.
- STET_BEHIND_PROXY=https says that a proxy in front of it handles TLS. With no proxy, as on a local network, set it to `none`. Passwords and cookies then travel unencrypted.
- DATA is the folder that it saves in, which has to be on a disk that lasts. After the first start, set DATA_THERE=1, so that it won't start empty if that disk is missing. Back it up with `out/backup --from FOLDER --to NEW_FOLDER`, and never with cp.
- The first start on data from before there were conversations gives each verdict a number. A build from before then refuses that data afterwards, so back it up first.
- ADMIN_EMAIL and ADMIN_PASSWORD add an admin. Use an address that's yours, since its mail can reset the password. If no admin can sign in, a new address adds another.
- SMTP is the mail relay's HOST:PORT, and SMTP_LOGIN is user:password@HOST if it needs a login. MAIL_FROM is the sender's address, and SITE_URL is where a mail's links lead.
