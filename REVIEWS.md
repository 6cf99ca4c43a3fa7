# Reviews

## 2027-01-08, at a18cfe9

I found two bugs, both in the page and neither grave. I found no wrong count or flag, no lost saved data, and nothing that gives a reader away.

### What I tried
- **The built server:** visitors and readers on the writers' routes, extreme version and page numbers, odd white space in a cure, and a kill and restart. I also ran 40 races of three "Go back" calls against seven complaints.
- **Scenes:** first messages and replies through a lost reply, a long outage and a reload. Drafts through a colleague's rewrite and an archive. Joining or signing out under an article that was just rewritten. Inviting an address that's in use, and joining with one that's invited.
- **Chromium:** the longest titles, comments and messages on a phone, changes between texts of 10,000 characters, odd formatting, and random clicks.

### Bugs

**1. Filtering the ranking by topic leaves out some of that topic's articles.**
- Input: publish "Refunds" under `Billing` and "Invoices" under `billing`. A reader marks "Invoices" Outdated. On the Ranking screen, filter by the topic Billing.
- Right answer: one choice, which lists both articles. NOTES.md says "Topics that differ only in case, or in how an accent was typed, are one topic", and the library puts both under Billing.
- What it did: it offered `Billing` and `billing` separately. Billing listed only "Refunds", and hid the topic's one article with a complaint. `Café` typed with U+00E9, and with `e` and U+0301, likewise gives two choices, which look just alike.

**2. The report says "No changes" of a rewrite that renumbers steps.**
- Input: version 1 has `1. Open Settings`, `2. Pick Office`, `4. Press Save` and `5. Go back to step 3 if it fails`, a line each. A reader marks it "Missing a step". Version 2 changes the 4 and the 5 to 3 and 4, and ticks that reason. Under Versions, press "What version 2 changed".
- Right answer: those two steps are shown as changed. Readers see the numbers that were typed (NOTES.md), and the server took this change as enough for a cure.
- What it did: it said "No changes" and "Show 7 unchanged paragraphs", just under "Set 1 aside". So the writer seems to have waved the complaint away. "Show the whole text" reveals "(was 4.)" and "(was 5.)", but still says "No changes".

### For the owner to decide
I saw each of these, and each could hurt someone, but the rules allow it or don't say.

Not yet in README.md's "What the rules still allow":
- **A cure goes on being judged after going back has undone it.** A marks version 1 Outdated, version 2 ticks that, and a writer goes back to version 1. Five readers find version 3 helpful, and version 2's cure reads "Held", though nobody rated its text. A is told "Version 2 was meant to cure that", under the very text that they complained of. If they say Outdated again, it's "Raised again, despite version 2".
- **Going back can clear a fault that both texts have.** In the same start, B marks version 2 Outdated too, which raises a flag. Going back to version 1 leaves no flag and nothing standing, though both texts were called outdated.
- **"Show the new version" drops a complaint that's being typed,** with no notice. After a reload, the page quotes it.
- **If the browser's storage is full, a reload doesn't ask which version was read.** A complaint about version 1 then went to version 2, and flagged its cure.
- **Indented sub-steps get misleading numbers.** `1. Open`, with `1. Sub a` and `2. Sub b` indented under it, and then `2. Next`, is shown as 1, 2, 2, 2.

Gaps that README.md already names:
- Adding one zero-width space to a line is enough for a tick, and set a complaint aside.
- Going back set aside a complaint about a later version whose title and text were the very ones that came back.
- One reader's five verdicts made a cure "Held". Another account then added five late complaints with that reason, and it stayed "Held", with no flag.
- Nothing stops a writer from joining under a second address and praising their own cure.
- A reader who read version 1 in one tab and complained in a new one wasn't asked which they meant, and flagged version 2's cure.
- A reader sent 49 messages in a row, and no writer could answer after that.
