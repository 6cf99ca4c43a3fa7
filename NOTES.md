# Notes

## Open questions about the spec

1. **What is "an old version"?** We take it to be one that's older than the cure, or that had already been replaced when the complaint came. A complaint that has raised a flag keeps it up through later rewrites, until one ticks its reason again. Otherwise mending a typo would hide a failed cure.
2. **Is a late complaint "earlier"?** Someone may still be reading version 1 when version 2 is saved, and complain afterward. We file that under version 1. Version 2 doesn't set it aside, since its writer never saw it, so it stands until a later rewrite ticks its reason. It never raises a flag, even if its version had the cure, so a report can say "Held" beside it.
3. **May a reader change their verdict?** We let them until its version is replaced. They still have just one.
4. **Does the same complaint about two versions count twice?** It does, since each is a verdict of its own. The server can't tell who had a version open, so after five rewrites in a day, one account that calls it directly can add five late complaints. We could count a reader once per reason instead.
5. **How much has to change for a tick?** One character does, even a space that readers can't see. So a writer can clear an article's complaints and flags without curing anything, and only its history shows that. We could ask for a second writer's approval.
6. **Is a reader a person or an account?** We count accounts, and anyone may join. So a writer can join again as you+1@example.com and praise their own cure, and one verdict is enough for "Held". They can also rate their own words once a colleague has saved any rewrite. We could make joining by invitation only, and refuse verdicts from all of an article's writers.
7. **Should writers see when a complaint came?** They see it arrive, and are sent its exact time. In a small team, that may tell them who it was. We could show each day's together.

## Rules that must always hold

### Who may see and do what
- A **visitor** can search and read the published articles, and nothing else.
- A **reader** is anyone who has signed in. They can also give verdicts, and see their own and what became of them.
- A **writer** can also publish, rewrite, archive and restore any article, and see the ranking, the complaints and the earlier versions.
- An **admin** can also invite people, give roles and disable accounts. A writer can't, so they can't shut out a critic.
- Nobody is shown who gave someone else's verdict, not even an admin.

### Verdicts
- Each reader has one verdict per version of an article: it helped, or one reason why it didn't.
- Nobody can give, alter or remove a verdict for someone else.
- A verdict is about the version that its reader had on screen. If a sign-in, a reload or a link has brought a newer one to their tab before they rated it, they're asked which they read.
- Once a version is replaced, the verdicts that it has can't change.
- Nobody rates a version that they wrote.

### Rewrites
- A saved version never changes, and nor do its ticks.
- A rewrite sets aside only earlier complaints with the ticked reasons. The rest carry forward.
- A complaint about an old version never counts as a failed cure.
- A reason is flagged while a complaint stands that was raised after a rewrite was meant to cure it.
- Articles are ranked by their standing complaints, most first.

## Other rules that a user would notice
- A replaced version takes first verdicts for another 24 hours. The page offers that only to people who had it open.
- Verdicts that came at the same moment are listed in an order that depends only on what they say, and not on who gave them.
- A verdict can have a comment of up to 500 characters.
- A rewrite has to change something, and can only tick reasons if it changes the title or the text.
- A writer may tick a reason that nobody has raised yet. A later complaint with that reason is flagged like any other.
- An unpublished article or rewrite stays on its writer's device, with its ticks and its note, until they cancel or discard it.
- Among articles with as many standing complaints, the one with more flags ranks first, and then they go by title.
- An archived article is hidden from readers, takes no verdicts and isn't ranked. Restoring it brings its complaints and flags back. Nothing is ever deleted.
- A title has up to 100 characters, a topic up to 40 and an article's text up to 10,000. Topics that differ only in case, or in how an accent was typed, are one topic.
- A step is shown with the number that was typed, except that a run of steps numbered 1 is counted up.
- A disabled reader's verdicts still count.
- An admin can withdraw an invitation until it's accepted. Its link then stops working, and its address is free again.
