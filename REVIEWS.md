# Reviews

## 2027-01-08, at a18cfe9

I found two bugs, both in the page and neither grave. I found no wrong count or flag, no lost saved data, and nothing that gives a reader away.

### What I tried
- **The built server:** visitors and readers on the writers' routes, extreme version and page numbers, odd white space in a cure, and a kill and restart. I also ran 40 races of three "Go back" calls against seven complaints.
- **Scenes:** first messages and replies through a lost reply, a long outage and a reload. Drafts through a colleague's rewrite and an archive. Joining or signing out under an article that was just rewritten. Inviting an address that's in use, and joining with one that's invited.
- **Chromium:** the longest titles, comments and messages on a phone, changes between texts of 10,000 characters, odd formatting, and random clicks.

### Bugs

**1. Filtering the ranking by topic leaves out some of that topic's articles.**
- Input: publish "Refunds" under `Billing` and "Invoices" under `billing`. A reader marks "Invoices" Outdated. On the Ranking screen, filter by the topic Billing.
- Right answer: one choice, which lists both articles. NOTES.md says "Topics that differ only in case, or in how an accent was typed, are one topic", and the library puts both under Billing.
- What it did: it offered `Billing` and `billing` separately. Billing listed only "Refunds", and hid the topic's one article with a complaint. `Café` typed with U+00E9, and with `e` and U+0301, likewise gives two choices, which look just alike.

**2. The report says "No changes" of a rewrite that renumbers steps.**
- Input: version 1 has `1. Open Settings`, `2. Pick Office`, `4. Press Save` and `5. Go back to step 3 if it fails`, a line each. A reader marks it "Missing a step". Version 2 changes the 4 and the 5 to 3 and 4, and ticks that reason. Under Versions, press "What version 2 changed".
- Right answer: those two steps are shown as changed. Readers see the numbers that were typed (NOTES.md), and the server took this change as enough for a cure.
- What it did: it said "No changes" and "Show 7 unchanged paragraphs", just under "Set 1 aside". So the writer seems to have waved the complaint away. "Show the whole text" reveals "(was 4.)" and "(was 5.)", but still says "No changes".

### For the owner to decide
I saw each of these, and each could hurt someone, but the rules allow it or don't say.

Not yet in README.md's "What the rules still allow":
- **A cure goes on being judged after going back has undone it.** A marks version 1 Outdated, version 2 ticks that, and a writer goes back to version 1. Five readers find version 3 helpful, and version 2's cure reads "Held", though nobody rated its text. A is told "Version 2 was meant to cure that", under the very text that they complained of. If they say Outdated again, it's "Raised again, despite version 2".
- **Going back can clear a fault that both texts have.** In the same start, B marks version 2 Outdated too, which raises a flag. Going back to version 1 leaves no flag and nothing standing, though both texts were called outdated.
- **"Show the new version" drops a complaint that's being typed,** with no notice. After a reload, the page quotes it.
- **If the browser's storage is full, a reload doesn't ask which version was read.** A complaint about version 1 then went to version 2, and flagged its cure.
- **Indented sub-steps get misleading numbers.** `1. Open`, with `1. Sub a` and `2. Sub b` indented under it, and then `2. Next`, is shown as 1, 2, 2, 2.

Gaps that README.md already names:
- Adding one zero-width space to a line is enough for a tick, and set a complaint aside.
- Going back set aside a complaint about a later version whose title and text were the very ones that came back.
- One reader's five verdicts made a cure "Held". Another account then added five late complaints with that reason, and it stayed "Held", with no flag.
- Nothing stops a writer from joining under a second address and praising their own cure.
- A reader who read version 1 in one tab and complained in a new one wasn't asked which they meant, and flagged version 2's cure.
- A reader sent 49 messages in a row, and no writer could answer after that.

## 2027-01-08, a second review, at 4f80046

I found three more bugs, all in how an article's text is drawn. I found no wrong count or flag and no lost saved data. The code is the same as at the first review, so its two bugs are still open.

### What I tried
- **The built server:** 2,000 of the longest articles with 100,000 verdicts, and then a restart. No query that I timed took over 0.35 s. Also a store cut short, 60 races of two admins demoting each other, joining with an address that differs only in case, and searches in several scripts.
- **Scenes:** drafts in two tabs and through a sign-out, publishing from Preview, two clashes in a row, and typing during a slow save. A session that ends, or a day that passes, under a half-typed complaint. A change behind the dialogs for withdrawing and archiving. Conversations in a hidden tab, odd addresses for the report, and "What version N changed" for 15 small edits.
- **Chromium, on the built server:** HTML and control characters in a title, a slow reload after a rewrite, and ordinary text that looks like formatting, on a phone and a desktop.

### Bugs

**1. On a phone, a long number at the start of a line loses its first digits.**
- Input: publish these lines, as text that's pasted from an email might have them. Read the article in a window 390 pixels wide.

      If that fails, call the help desk on
      5551234. They answer all day.
      Your code is
      48213. Type it in.

- Right answer: `5551234.` and `48213.`. NOTES.md says "A step is shown with the number that was typed", and formatting.tests has "a number that ends a sentence on a new line is still shown".
- What it did: it showed `1234.` and `8213.`, which look like whole numbers. The rest is off the left edge, and the page can't be scrolled to it. At 1,280 pixels both are whole, so a writer at a desk wouldn't notice.

**2. A link whose address the page won't open still looks like a link, and its address is hidden.**
- Input: publish `Open [the team drive](smb://files.example/team).` The addresses `\\files\team`, `ms-settings:network-wifi`, `printer.local:631` and `192.168.1.1:8080` are drawn the same way.
- Right answer: refusing to open it is fair, but then the reader should see the address as text, or the writer should be told. As it is, nobody can follow the step.
- What it did: it published with no warning, and drew "the team drive" blue and underlined, like a link that works. Pressing it did nothing, and the address was nowhere on the screen. Preview gave no warning either.

**3. The report numbers steps differently from the article.**
- Input: publish `1. Open`, `1. Pick` and `1. Save`, a line each. Under Versions, press "The first text".
- Right answer: 1, 2, 3, as readers see. NOTES.md says that "a run of steps numbered 1 is counted up". The report is the only place to read a replaced version, and so to find what a complaint about its "step 3" meant.
- What it did: it showed 1, 1, 1. "What version N changed" does the same.

### For the owner to decide
I saw each of these, and each could hurt someone, but the rules allow it or don't say.

Not yet in README.md's "What the rules still allow":
- **An admin can tell who joined in order to complain, however large the site is.** The People screen's query sends each account's id, whose first 14 hex digits are the moment that it joined, in microseconds. I read 14:29:27 from the newest reader's id, and the report's query gave 14:29:29 for their complaint. "Sign in to tell us" leads a visitor to do just that. README.md only warns of times "in a small team".
- **A cure can read "Held" when it has helped nobody.** Version 2 ticked Outdated, and all five of its readers said "Didn't work".
- **Asterisks in ordinary text are dropped.** `**** **** **** 1234` is shown as `** ** 1234`, `2 ** 3 ** 4` as `2 3 4`, and `**/*.log and **/*.tmp` as `/*.log and /*.tmp`. Preview does show this.
- **A link to `www.example.com/help` stays on this site,** and leads to "There's nothing at this address."
- **Punctuation spoils a search.** `password?` and `"reset your password"` found nothing, though an article says "Reset your password". The page then says that no article has those words.

Gaps that README.md already names, and the first review didn't list:
- Changing a bullet's `-` to `*` was enough for a tick, and put the article in the clear. Readers see the same page, and the report says "No changes".
- One Unclear on version 1 kept five on version 2 standing, after going back to version 1.
- Withdrawing one complaint about a replaced version turned "Raised again" into "Held".
- The server's log has the caller's id and the time for each verdict, and the People screen's query turns an id into a name. So an admin who can read the log can name any reader.
