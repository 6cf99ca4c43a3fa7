# Notes

## Rules that must always hold

### Who may see and do what
- A **visitor** can search and read the published articles, and nothing else.
- A **reader** is an account, and anyone may join. They can also give verdicts, see their own and what became of them, withdraw a complaint, and answer a writer about one.
- A **writer** can also publish, rewrite, archive and restore any article, go back to an earlier version of it, see the ranking, the complaints and the earlier versions, and start a conversation on any complaint.
- An **admin** can also invite people, give roles and disable accounts. A writer can't, so they can't shut out a critic.
- Nobody is shown who gave someone else's verdict, not even an admin. Beyond what a reader types and when they act, nothing tells writers or admins who they are, or that two complaints share a reader.
- Nothing that an admin is sent tells when anyone else's account joined, or which joined first, even by its order. Their own account isn't covered.

### Articles
- No article's text can make a link run a script.

### Verdicts
- Each reader has one verdict per version of an article: it helped, or one reason why it didn't.
- Nobody can give, alter or remove a verdict for someone else.
- A verdict is about the version that its reader had on screen. If a sign-in, a reload or a link has brought a newer one to their tab before they rated it, they're asked which they read.
- A verdict can change until its version is replaced, and never after, except by being withdrawn.
- Nobody gives or alters a verdict on an article after saving a version of it, late ones included, whatever their role becomes. Verdicts that are already saved stay, and count.

### Withdrawing
- Only its own reader can withdraw a complaint, and only while it stands. It may be late, or on a replaced version. They can't once they've saved a version of the article, or while that's archived.
- A withdrawn complaint doesn't stand, raises no flag and tests no cure, and no rewrite counts it as set aside.
- It's still a verdict. Its reason, its comment and its time stay, and so does its version's score.
- Giving the verdict again ends the withdrawal, so a withdrawal is final once its version is replaced.

### Conversations
- Only a complaint's reader, and writers and admins, can read or add to its conversation. A verdict has one at most, and only a writer or an admin starts it.
- The first message is refused if the complaint's reason or comment has changed since its writer saw it. After that, the conversation stays open whatever the verdict becomes, and keeps the complaint as it was.
- No message is ever edited or removed, and a retry doesn't send one twice.
- No message changes a verdict, a standing count, a flag or a cure's outcome.
- A writer's message bears their name, and the reader's bears "The reader". Someone who is both acts as the reader in Your verdicts, and as a writer on the writers' screens.
- Writers aren't told whether the reader has opened a conversation.
- An archived article's conversations can be read, but take no messages.

### Rewrites
- A saved version never changes, and nor do its ticks.
- No new rewrite sets a complaint aside, or takes a flag down, by changing only spacing or the topic. Ticks that are already saved count, whatever their rewrite changed.
- A rewrite sets aside only earlier standing complaints with the ticked reasons. The rest carry forward.
- A complaint about an old version never counts as a failed cure. A version is old if it's older than the cure, or had been replaced when the complaint came.
- A late complaint, which is one about a version that had been replaced, stands until it's withdrawn, or a rewrite that's saved after it ticks its reason. It never raises a flag, even if its version had the cure.
- A reason is flagged while a complaint stands that was raised after a rewrite was meant to cure it. A flag lasts through rewrites that don't tick its reason.
- A cure is shown as "Held" only if at least five verdicts have tested it, and none raised it again.
- Articles are ranked by their standing complaints, most first.

### Going back
- Going back only adds a version, in its writer's name, with exactly the chosen version's title, topic and text. Every earlier version, verdict and conversation is kept. It's a rewrite, so the rules above hold for it too.
- Only a writer or an admin can go back, and a retry saves one version, not two.
- The ticks that are saved are the ones that the confirmation named.
- It never sets aside a complaint about the chosen version or an earlier one, and never brings back one that was set aside.
- It never claims to cure a complaint that its own title and text have had. So it doesn't tick a reason that a reader has raised against any version with that title and text, spacing apart. That complaint may be standing, late or set aside, but a withdrawn one doesn't count.

## Other rules that a user would notice
- A replaced version takes first verdicts for another 24 hours. The page offers that only to people who had it open.
- The same complaint about two versions counts twice.
- Writers see when a complaint came, and the complaint form tells readers so.
- Verdicts that came at the same moment are listed in an order that depends only on what they say, and not on who gave them. Those that say the same go by which came first, or at random if an earlier build saved them.
- Someone who has saved a version of an article is told in its rating box why they can't rate it, and nothing invites them to.
- A verdict can have a comment of up to 500 characters.
- A reader confirms a withdrawal first. Both sides then see the complaint as "Withdrawn", and writers can filter by that.
- "Did it work?" is offered on a complaint that was set aside, until its reader has rated the curing version or a later one. A verdict that they withdrew counts as rating it.
- The editor shows each reason's three newest standing comments, and all of them on request, beside the draft.
- A message is plain text of up to 500 characters, and isn't blank. A conversation holds 50, oldest first, each with its time. Nothing is mailed.
- If another writer has started the conversation meanwhile, a first message joins it, whatever the verdict has become.
- A message is opened once its conversation's own screen has shown it, in a tab that's visible. Seeing it quoted in a list doesn't open it. That holds while its article is archived too, so it isn't counted or listed again after a restore.
- A conversation shows "The complaint when this began" only if the verdict's answer or comment is now different.
- In the report, a complaint offers "Conversation" if it has one, and otherwise "Discuss".
- "Your verdicts" in the navigation counts the reader's conversations that have a writer's message that they haven't opened, and those come first in their list. The Ranking screen lists those that have a reader's message that no writer has opened, by the oldest such message. Both leave out archived articles.
- A rewrite has to change something. One with ticks has to change the title or the text by more than spacing, or it's refused and its draft is kept. They're compared with the current version's after trimming each line, dropping blank lines, and counting each run of white space in a line as one space, no-break spaces included. A line is blank if the page would leave it out, as it does one with only zero-width spaces.
- Under Versions in the report, each version but the current one has "Go back to this version", unless the article is archived. The version that it saves has the note "Back to version N".
- Going back ticks each reason that has standing complaints, if all of those are about versions later than the chosen one, and the chosen title and text have never had it. A late complaint is about the version that its reader had. The chosen version's own ticks aren't copied.
- Going back over spacing or the topic alone saves with no ticks, and the confirmation says why.
- The confirmation names those reasons with their standing counts as it opens, or says that there are none. A named reason is still ticked if its complaints are withdrawn meanwhile, and no other is added.
- Going back is refused, with the reason, if the current version is identical to the chosen one, if the article is archived, or if another version has been saved since the confirmation opened. It's also refused if a named reason has meanwhile gained a complaint about the chosen version, an earlier one, or any with its title and text. A new confirmation leaves that reason out.
- A writer may tick a reason that nobody has raised yet. A later complaint with that reason is flagged like any other.
- A cure is tested by each verdict that isn't late or withdrawn, on its version or a later one, until its reason is ticked again. It reads "Raised again" as soon as one of them raises it. Otherwise it's "Untested" with none, "Too early to tell" with one to four, and "Held" with five or more. Only "Held" looks like success.
- An article that has never had a verdict, on any version, reads "Not rated yet". It's among the ranking's articles, but not among those in the clear.
- An unpublished article or rewrite stays on its writer's device, with its ticks and its note, until they cancel or discard it.
- Among articles with as many standing complaints, the one with more flags ranks first, and then they go by title.
- An archived article is hidden from readers, takes no verdicts and isn't ranked. Restoring it brings its complaints and flags back. Nothing is ever deleted.
- A title has up to 100 characters, a topic up to 40 and an article's text up to 10,000. In the library, topics that differ only in case, or in how an accent was typed, are one topic. The ranking's filter offers each spelling separately.
- A step is shown with the number that was typed. The article and Preview count up a run of steps numbered 1, and the report doesn't. The report doesn't count a step's new number as a change. Every digit is on screen in a window of 320 pixels or more, in the article, in Preview and in the report.
- A link opens if its address is on this site, or is a valid `http`, `https`, `mailto`, `tel` or `sms` one. Any other is plain text in the article, in Preview and in the report: its words, a space, and its address in parentheses, exactly as typed.
- Only the readers' search for articles, and no table's, ignores `. , ; : ! ? ( ) ' " ‘ ’ “ ”` at the start and the end of each word, and reads only its first 200 bytes. A word of nothing else is dropped, and a search with no word left lists every article. Quotes don't ask for a phrase.
- A disabled reader's verdicts still count.
- An admin's change goes to the account that has that address when it arrives, even if an invitation to it was withdrawn and sent again meanwhile.
- An admin can withdraw an invitation until it's accepted. Its link then stops working, and its address is free again.
