# Reviews

## 2027-01-09, at 1173aaa

Two bugs, both in reading an import. None was found in the figures, suggestions, pins or saving.

Below, ` / ` separates a file's lines, and `⇥` is a tab. Each case starts on the untouched sample,
and takes the import's guesses as they are.

### What was tried

All of it was on the built page, in Chromium.

- 5,400 random steps on 120 small boards: pins, skips, moves, invitations, strikes, marks, merges,
  switches, imports, removals, Undo and reloads. After each, the figures, the list, its credits and
  the testers who are hard to lose matched a separate model, which tried every choice of people.
- About 40 awkward imports: namesakes, the same file twice, one sheet inside another, repeated headings,
  quotes, formulas and old Mac line ends.
- Two tabs, the Back button, full storage, an unreadable save, and backups that were cut short,
  edited, restored twice and undone.
- Double clicks, shortcuts inside forms, dragging a pinned card, a phone's width, and numbers of
  places from -1 to past 2^63.
- 2,000 people and 80 traits, in 2 to 80 categories, with up to 2,000 places. The slowest step took
  3.6 s.

### Bugs

**1. A refusal under Notes or Comments is missed, and that person is suggested.**

- Input: import `Name,Notes,OS,Editor / Ann,declined,Mac,Vim / Bob,,Linux,Vim`.
- Right answer: Ann is declined, or at least the preview says that her refusal won't be recorded.
  README.md says that if no heading is Stage or Status, the stages come from the first column that
  has the answer "declined". SPEC.md says that suggestions never include someone who has declined.
- What it did: the preview said only "2 new volunteers.", and Ann was waiting and first under Invite
  next. For an Ann who was already on the board, `Name,Comments / Ann,Declined` left her waiting and
  suggested, while `Name,Reply / Ann,Declined` gave "Ann will move from Waiting to Declined".

**2. In tab-separated text, a cell's own quote mark swallows rows, or stops the import.** The text
here was written by hand, since there was no spreadsheet program to copy from.

- Input: under "Or paste from a spreadsheet", or as a .tsv file, a sheet with ditto marks:
  `Name⇥OS⇥Editor / Ann⇥Mac⇥Vim / Bob⇥"⇥Zed / Cy⇥"⇥Vim`.
- Right answer: three people, or else a warning. README.md says that the preview names each row
  that's left out.
- What it did: the preview said "2 new volunteers." and named no row. Cy was lost, and Bob got Cy's
  editor and an OS called "Zed Cy". It can also give one person another's refusal. With Ann and Bob
  waiting, `Name⇥OS⇥Stage / Ann⇥"⇥ / Bob⇥"⇥declined` declined Ann, and left Bob suggested.
- One cell such as `Has a 27" screen` or `Robert "Bob" Lee` has the whole paste refused, with "That
  couldn't be read as CSV". Those are ordinary cells, and should be read as they're written.

### For the owner to decide

These follow README.md, or it's silent on them, but each could hurt a user.

Someone who declined can be suggested, with no warning:

- **Only one column is read for refusals.** `Name,Stage,Status,OS,Editor / Ann,Waiting,Declined,Mac,Vim`
  makes "Declined" a trait, and suggests Ann. With no Stage column, "Declined" under an earlier
  heading such as Gender declines that person, and the real refusals further right become a trait.
- **A namesake can take their refusal, depending on the order of the rows.**
  `Name,Email,Stage,OS,Editor / Sam,a@x.io,,Mac,Vim / Sam,,declined,Linux,Zed / Sam,b@x.io,,Linux,Zed`
  declines the first Sam, overwrites their traits, and suggests the second. With the refusal last,
  that row is left out and reported.
- **They can come back on a second card.** If "Ann Lee" declined and has no address, a row for that
  name with two spaces, or a non-breaking one, is a new volunteer who looks just the same. So is
  "Ann Lee" under a new address.

Work can be lost:

- **Rows that share an address become one card.** Ann and Bob, both under qa@x.io, leave only Ann,
  with Bob's traits. The preview says "1 already listed", and names neither.
- **A replaced board can't always be brought back.** The question says "You can undo this until you
  reload or close the page", but any change in another tab ends that too. "Start an empty board"
  also doesn't name the refusals that it forgets, as a restore does.
- **A split takes impossible marks, and an import's preview doesn't say so.** Mark "Linux, Win" +
  Xcode impossible, and import a file that switches OS to several answers. The preview only says that
  the trait "will be split". Win + Xcode is then a gap, and someone is suggested for it.
- **Switching on several answers forgets some renames.** Rename "Both" to "Mac, Linux", switch on,
  and import the same file again. That person's Mac and Linux are replaced by a new "Both". Likewise
  "Yes, daily", once renamed to "Daily", adds a trait "Yes".
- **An import drops a new note** if the card already has one, and doesn't say so.

The page does say these:

- A refusal whose address has non-ASCII letters is left out, so that person is still suggested.
- An old sheet declines someone again who has since volunteered, even if they're pinned.
- "The best choice found" can be well short. Among 2,000 people, 25 had all 250 pairs between them,
  and the page's 25 filled 236. Among 300 people, it filled all 250.

### What's called proved

Two slips, planted in a scratch copy, left all 289 claims proved and all 220 tests passing. One was a
merge that wipes its people's notes, and the other was clearing the sample resetting the places. The
committed page does both jobs rightly. README.md now says that neither is proved or tested.
