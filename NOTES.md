# Notes

README.md explains the words that are used here, such as "standing" and "late".

## Rules that must always hold

### Who may see and do what
- A **visitor** can search and read the published articles, and nothing else.
- A **reader** is an account, and anyone may join. They can also give verdicts, see their own and what became of them, withdraw a complaint, and answer a writer about one.
- A **writer** can also publish, rewrite, archive and restore any article, go back to an earlier version of it, see the ranking, the complaints and the earlier versions, and start a conversation on any complaint.
- An **admin** can also invite people, give roles and disable accounts. A writer can't, so they can't shut out a critic.
- Nobody is shown who gave someone else's verdict, not even an admin. Beyond what a reader types and when they act, nothing tells writers or admins who they are, that two complaints share a reader, or whether they've opened a conversation.
- Nothing that an admin is sent tells when anyone else's account joined, or which joined first, even by its order.

### Verdicts
- Each reader has one verdict per version of an article: it helped, or one reason why it didn't. Nobody can give, alter or remove one for someone else.
- A verdict is about the version that its reader had on screen. If a sign-in, a reload or a link has brought a newer one to their tab before they rated it, they're asked which they read. README.md's limits have the two known gaps.
- A verdict can change until its version is replaced, and never after, except by being withdrawn. Giving it again ends a withdrawal, so that's final once its version is replaced.
- Nobody gives, alters or withdraws a verdict on an article after saving a version of it, whatever their role becomes, or while it's archived. Those that they gave before still count.
- Only its own reader can withdraw a complaint, and only while it stands, even if it's late or its version has been replaced.
- A withdrawn complaint doesn't stand, raises no flag and tests no cure, and no rewrite counts it as set aside. It's still a verdict, so its reason, its comment and its time stay, and so does its version's score.

### Articles and rewrites
- A saved version never changes, and nor do its ticks.
- No article's text can make a link run a script.
- A rewrite has to change something, and one with ticks has to change the title or the text by more than spacing. To tell, each line is trimmed, blank lines are dropped, and each run of white space in a line counts as one space, no-break spaces included. A line is blank if the page would leave it out, as it does one with only zero-width spaces.
- A rewrite sets aside only earlier standing complaints with the ticked reasons. The rest carry forward, and so does a late one that comes after it.
- A reason is flagged while a complaint stands that was raised after a rewrite was meant to cure it. A complaint that's late, or about a version older than the cure, never counts as a failed cure.
- A cure is shown as "Held" only if at least five verdicts have tested it, and none raised it again. No other outcome looks like success.
- Articles are ranked by their standing complaints, most first.

### Going back
- Going back is a rewrite that only adds a version, in its writer's name, with exactly the chosen version's title, topic and text. A retry saves one version, not two.
- It never sets aside a complaint about the chosen version or an earlier one, and never brings one back. A late complaint is about the version that its reader had.
- It never ticks a reason that a reader has raised against any version with the chosen title and text, spacing apart. That complaint may be standing, late or set aside, but a withdrawn one doesn't count.
- Its confirmation names each reason that has standing complaints and that these rules let it tick, with its count as it opens. Just those are saved, even if complaints come or are withdrawn meanwhile. If one of them can no longer be ticked, it's refused, and a new confirmation leaves that reason out.

### Conversations
- Only a complaint's reader, and writers and admins, can read or add to its conversation. A verdict has one at most, and only a writer or an admin starts it.
- The first message is refused if the complaint's reason or comment has changed since its writer saw it, unless another writer has started the conversation meanwhile, in which case it joins that. A conversation stays open whatever the verdict becomes, and keeps the complaint as it was.
- No message is ever edited or removed, and a retry doesn't send one twice.
- No message changes a verdict, a standing count, a flag or a cure's outcome.
- A writer's message bears their name, and the reader's bears "The reader". Someone who is both acts as the reader in Your verdicts, and as a writer on the writers' screens.
- An archived article's conversations can be read, but take no messages.

## Other rules that a user would notice

### Reading and rating
- A title has up to 100 characters, a topic up to 40, an article's text up to 10,000, and a verdict's comment up to 500.
- In the library, topics that differ only in case, or in how an accent was typed, are one topic. The ranking's filter offers each spelling separately.
- A step is shown with the number that was typed, and every digit is on screen in a window of 320 pixels or more. The article and Preview count up a run of steps numbered 1. The report doesn't, and nor does it count a step's new number as a change.
- A link opens if its address is on this site, or is a valid `http`, `https`, `mailto`, `tel` or `sms` one. Any other is plain text in the article, in Preview and in the report: its words, a space, and its address in parentheses, exactly as typed.
- The readers' search, and no table's, ignores `. , ; : ! ? ( ) ' " ‘ ’ “ ”` at the start and the end of each word. It reads only its first 200 bytes. A word of nothing else is dropped, and a search with no word left lists every article. Quotes don't ask for a phrase.
- The page offers a late verdict only to people who had that version open.
- The complaint form tells readers that writers see when they complained.
- Someone who has saved a version of an article is told in its rating box why they can't rate it, and nothing invites them to.
- A reader confirms a withdrawal first. Both sides then see the complaint as "Withdrawn", and writers can filter by that.
- "Did it work?" is offered on a complaint that was set aside, until its reader has rated the curing version or a later one. A verdict that they withdrew counts as rating it.

### Writing
- An unpublished article or rewrite stays on its writer's device, with its ticks and its note, until they cancel or discard it. That's so even if it's refused.
- The editor shows each reason's three newest standing comments, and all of them on request, beside the draft.
- A writer may tick a reason that nobody has raised yet. A later complaint with that reason is flagged like any other.
- Under Versions in the report, each version but the current one has "Go back to this version", unless the article is archived. It saves the note "Back to version N", and doesn't copy that version's ticks. The confirmation says if there's nothing to tick, and whether that's because only spacing or the topic would change.
- Going back is refused, with the reason, if the current version is identical to the chosen one, if the article is archived, or if another version has been saved since the confirmation opened.
- An archived article is hidden from readers and isn't ranked. Restoring it brings its complaints and flags back. No article is ever deleted.

### The ranking and the report
- Among articles with as many standing complaints, the one with more flags ranks first, and then they go by title.
- An article that has never had a verdict, on any version, reads "Not rated yet". It's among the ranking's articles, but not among those in the clear.
- Verdicts that came at the same moment are listed in an order that depends only on what they say. Those that say the same go by which came first, or at random if an earlier build saved them.
- A complaint offers "Conversation" if it has one, and otherwise "Discuss".

### Messages
- A message is plain text of up to 500 characters, and isn't blank. A conversation holds 50, oldest first, each with its time. Nothing is mailed.
- A conversation shows "The complaint when this began" only if the verdict's answer or comment is now different.
- A message is opened once its conversation's own screen has shown it, in a tab that's visible, even while its article is archived. Seeing it quoted in a list doesn't open it.
- "Your verdicts" in the navigation counts the reader's conversations that have a writer's message that they haven't opened, and those come first in their list. The Ranking screen lists those that have a reader's message that no writer has opened, by the oldest such message. Both leave out archived articles.

### Accounts
- A disabled reader's verdicts still count.
- An admin's change goes to the account that has that address when it arrives, even if an invitation to it was withdrawn and sent again meanwhile.
- An admin can withdraw an invitation until it's accepted. Its link then stops working, and its address is free again.
