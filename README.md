# Did This Page Help

A help center where a rewrite names the complaints that it should cure, and later readers show whether it did.

- **Readers** mark an article as helpful, or say why it failed. They can see what came of each complaint, and are asked whether the cure worked. They can withdraw a complaint, and answer a writer's message about one without giving their name.
- **Writers** get the articles ranked by standing complaints. They rewrite one with its complaints beside it, and tick the reasons that they mean to cure. Those complaints are set aside, and a reason that comes back is flagged. If a rewrite made things worse, they can go back to an earlier version, which sets aside the complaints that came since, unless its words have had them too. They can also start a conversation with the reader of any complaint.
- **Admins** give out the roles. Any admin can demote or disable another.

NOTES.md has the rules in full.

## What the rules still allow

- Any change to the title or the text other than spacing is enough for a tick, and no second writer has to approve. So a comma, a line break in place of a space, or an invisible character that isn't white space can set complaints aside. So can undoing the last rewrite.
- Going back leaves a whole reason standing if one of its standing complaints is about the chosen version or an earlier one, or if the chosen title and text have ever had it. A writer who pastes those words into the editor instead can tick any reason.
- Whatever an earlier build saved still counts, even a tick on a change of spacing, or a writer's verdict on their own article.
- A reader is an account, and anyone may join. So a writer can join again under other addresses, and praise their own cure.
- "Held" takes five verdicts, and not five readers. One reader who rates five versions is enough.
- The same complaint about two versions counts twice. The server can't tell who had a version open, so after five rewrites in a day, one account that calls it directly can add five late complaints.
- A late complaint stands but raises no flag, even if its version had the cure. So a report can say "Held" beside it.
- A flag lasts through rewrites that don't tick its reason, even one that really mends the fault.
- A verdict can change until its version is replaced, and a complaint can be withdrawn for as long as it stands. A flag or a cure's outcome changes with it. So a writer can talk a reader out of a fair complaint.
- Writers see exactly when a complaint or a message came. In a small team, that may tell them who made it.
- An admin who watches the list of people can still see a newcomer appear, and match them with a complaint that comes just after.
- Either side can fill a conversation, and nobody can take back a message that's rude or gives its reader away.

## Starting it

    ADMIN_EMAIL=you@example.com ADMIN_PASSWORD=a-long-password stet run --watch

Open http://127.0.0.1:8081, sign in, and press New article on the Ranking screen. Nobody can rate their own article, so join as a reader in another browser. The code to join is printed in place of being mailed. The server starts with no settings too, but then there's nobody who can write.

`stet prove` checks the proofs, and `stet test --scripts` runs the tests, which need Node 22.15 or later, Chromium and Python 3.

## What's proved

**Every change that the server can make** keeps these rules (src/state.stet):
- A reader has at most one verdict per version. Only they can give, alter or withdraw it, and nobody can remove it. The one exception is that a verdict from an earlier build is given its number, which then never changes.
- A verdict on a replaced version can't change except by being withdrawn. A new one on such a version is *late*, and is only taken within 24 hours of the rewrite.
- Only a standing complaint is withdrawn, and its reason, its comment and its time stay.
- Nobody gives, alters or withdraws a verdict on an article after saving any version of it, whatever their role.
- Each verdict records which version was current when it came.
- Only a writer or an admin changes an article, and a saved version and its ticks never change.
- A rewrite changes something, and one with ticks changes the words of the title or the text.
- An archived article isn't rated or rewritten, and takes no withdrawals or messages.
- A conversation only ever gains a message at its end, and keeps the complaint that it began with.
- A message is from a writer or an admin in their own name, or from the reader whose verdict the conversation is about. The reader never writes first.
- No message changes a verdict, a version or an article, which are all that the figures depend on.
- Only a conversation's reader can mark it as opened on their side, and only a writer or an admin on the writers' side.

**Verdicts and rewrites** (src/verdicts.stet, src/writing.stet):
- A verdict is accepted whenever those rules allow it. It's saved as it was sent, and no other is touched.
- The server adds only three things to what writers can see of it: the time, which version was current, and a number, given to a version's verdicts in the order that they first come.
- A withdrawal is accepted whenever those rules allow it, if the complaint is as its reader saw it.
- Nobody is asked "Did it work?" once their list has a verdict on the cure or a later version.
- A rewrite that's accepted becomes the current version, with just the ticks and the note that were sent. That it has the words that were sent is only tested.

**Going back** (src/going_back.stet):
- The server proposes just the reasons that have standing complaints, all of them about versions later than the chosen one, and that the chosen title and text have never had. Each has its true count as the confirmation opens. It proposes none if only spacing or the topic would change.
- It adds one version, in its writer's name, with exactly the chosen version's title, topic and text, the note "Back to version N", and just the ticks that the page sent. That those are the ones that the confirmation named is only tested. No other version, and no verdict or conversation, is touched.
- It never sets aside a complaint about the chosen version or an earlier one, and never brings a complaint back.
- It never ticks a reason that a reader has raised against any version with the same title and text, spacing apart, unless they withdrew it.
- It's refused if the caller isn't a writer or an admin, the article is archived, or the chosen version doesn't exist or is identical to the current one. It's also refused if another version has been saved meanwhile, so a retry can't save a second.
- A tick is refused if it would set aside a complaint about the chosen version or an earlier one, if the chosen title and text have had that complaint, or if only spacing or the topic would change. Any other request is accepted.

**A message** that's accepted is saved as it was sent, in the conversation that it was meant for and no other, and is at most its 50th. A first message is only accepted if the complaint's reason and comment are as its writer saw them. A reply is accepted whenever there's a conversation with room, on a published article (src/conversations.stet, src/own_conversations.stet).

**A withdrawn complaint** doesn't stand, isn't set aside, raises no flag and tests no cure. **For any other complaint** (src/cures.stet):
- It's set aside if, and only if, a rewrite that came after it ticks its reason. The first such rewrite gets the credit.
- It counts as a failed cure if, and only if, its version was still current when it came, and its reason was ticked in that version or an earlier one. The latest of those gets the blame.
- It raises a flag if, and only if, it's a failed cure that hasn't been set aside.
- A rewrite that doesn't tick its reason can neither set it aside nor take down its flag.

**The ranking and the report** are proved from the saved rows to the query's result (src/ranking.stet, src/report.stet). src/meaning.stet defines each figure without using the code that works it out.
- The ranking has each published article once, and no other. The most standing complaints come first, and then the most flags.
- An article's counts, flags and score are those of its own saved verdicts and ticks. It's in the clear just if it has had a verdict and no complaint stands, and not rated just if it has had none.
- A saved complaint's reason shows in its article's row until it's withdrawn or a version that's saved after it ticks that reason. A cure isn't flagged over complaints that are withdrawn, late, or about versions older than the cure.
- A report has each version once, newest first, with its score. For each tick, it has the true number of complaints set aside, of verdicts that tested the cure, and of those that raised the reason again.
- A verdict tests a cure if it's on that version or a later one, until the reason is ticked again, and isn't late or withdrawn. That's so even if a later version has undone the cure, as going back can.
- A cure is "Raised again" as soon as one of those verdicts raises it. Otherwise it's "Untested" with none, "Too early to tell" with one to four, and "Held" with five or more.

**No query about articles, verdicts or conversations says who gave someone else's verdict,** even by an order, a count or a refusal (src/privacy.stet):
- The library, an article, the archive and a version's changes are the same whatever verdicts and conversations there are.
- A reader's own list, their conversations, their count and the rating form are the same whatever other readers have said, or have been told.
- The ranking, the report, the complaints, the editor, the confirmation for going back and the writers' conversations are the same whichever readers the verdicts came from, and whatever those readers have opened.

### Where the proofs stop
- They trust Stet's store and its sign-in, and say nothing of a request that panics, or of how long one takes.
- The rules are about this build's changes. Rows that were already saved aren't checked against them.
- They end at a query's result, and don't cover the page that draws, filters or sorts it.
- Wherever a rule above speaks of words or spacing, the proof trusts the code that tells them apart, which is only tested.
- They take each account for a different person, and take a reader's word for which version they read.
- A new query isn't covered until it's added to src/privacy.stet.
- Whoever runs the server can find who gave a verdict in its files or its log, and a comment, a message or its time may give someone away.

## What's checked at run time

Each change is refused if it sets someone else's name and isn't an admin's. So is one that would give two of a version's verdicts the same number, which would let their readers share a conversation. The limits on text are checked as a request is read.

## What's only tested

- Which changes are only spacing, on texts that are spaced at random.
- That a valid article or rewrite is accepted, and its words are saved as they were sent.
- The editor's counts and flags, the list of complaints, and what a reader is told became of theirs. They're compared with a separate model after every step, as the ranking is, and with figures that were worked out by hand.
- That the page offers going back on the right versions, shows the reasons that it was sent, and sends those back as the ticks. The server doesn't remember a confirmation, so a writer who calls it directly can tick other reasons, within the rules above.
- Which complaints offer "Conversation", and when a conversation shows how its complaint began.
- That a valid first message is accepted, and that a conversation shows the saved messages under the right names.
- Which conversations are listed or counted as unopened, and their order. The model checks those too.
- That an earlier build's verdicts all get numbers, in a random order. src/old_store/ has a small store that such a build saved.
- That the editor can show all of a reason's comments, and that "Did it work?" is offered when it should be.
- That the page tells an article's writers why they can't rate it, and doesn't invite them to.
- Titles, authors and notes in the writers' screens, and the order by title among ties.
- That readers and visitors are refused the writers' routes, and that writers are refused the admins'.
- That mutations' replies, and the queries about accounts, don't say who gave a verdict.
- That no reply tells an admin or a writer when someone else joined, or who joined first. Two servers that differ only in that have to send them the same bytes. Signing in does tell a browser its own account's id, which holds the moment that it joined.
- Accounts: joining, roles, disabling, and sending or withdrawing an invitation.
- That a link either opens or shows its address, and never runs a script. Which addresses open is left to Stet's `safe_href`.
- That a step's number is on screen in a narrow window, as measured in Chromium.
- The page, including drafts, formatting, and that a verdict goes to the version that was read. A tab knows only what it has shown itself, so someone who reads in one and rates in another isn't asked which version they mean.
- Archiving and restoring, hiding an archived article from readers, search, races, lost replies and restarts.

## The code

Start with src/state.stet, src/cures.stet and src/access.stet. The page starts in site/src/app.stet. proofs/found/ has the proofs that took a long search, which `stet prove` writes.

No count is stored, so the ranking reads every verdict. With test/large.py's 200 articles and 3,000 verdicts, that took about 25 ms. A report's time grows with an article's verdicts times its versions. With 200 versions, five ticks on each rewrite and 100 verdicts on each version, the server took about 75 ms. test/large.py gives each query about such an article half a second. Going back on it, which compares each version's words with the chosen one's, took about 25 ms. The Ranking screen's list of answers reads every conversation.

The page uses Stet's look, data_table, diff_view, combobox, dialog, menus, tabs and toasts. It leaves out panes, since the editor's columns have to stack on a phone, and tooltips and shortcuts, since its few controls are labeled. A reader's own verdicts, an article's versions, a conversation's messages and the answers that wait for a writer are lists and not data tables, since they're read in order. Stet has no part for Markdown here, so site/src/formatting.stet reads the little that an article needs.

## Putting it online
Stet's pages are experimental, and `stet doc KNOWN.pages` lists their known bugs.

For a hosting service, run `stet release --verify --target x86_64-linux-gnu` and then `stet deploy docker`, which adds a Dockerfile and out/backup. Ship everything in out/, and give it these settings. `stet doc DEPLOY BACKUPS` has the rest.
- HOST=0.0.0.0 serves other machines, and PORT is 8080 by default. HOSTS lists the names that people call it by, separated by commas, such as notes.example.com or a router's nas.lan or nas.fritz.box. The server refuses any other, apart from an address or a local name such as localhost.
- STET_BEHIND_PROXY=https says that a proxy in front of it handles TLS. With no proxy, as on a local network, set it to `none`. Passwords and cookies then travel unencrypted.
- DATA is the folder that it saves in, which has to be on a disk that lasts. After the first start, set DATA_THERE=1, so that it won't start empty if that disk is missing. Back it up with `out/backup --from FOLDER --to NEW_FOLDER`, and never with cp.
- The first start on data from before there were conversations gives each verdict a number. A build from before then refuses that data afterwards, so back it up first.
- ADMIN_EMAIL and ADMIN_PASSWORD add an admin. Use an address that's yours, since its mail can reset the password. If no admin can sign in, a new address adds another.
- SMTP is the mail relay's HOST:PORT, and SMTP_LOGIN is user:password@HOST if it needs a login. MAIL_FROM is the sender's address, and SITE_URL is where a mail's links lead.
