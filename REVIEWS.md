# Reviews

## 2027-01-09, at 1173aaa

Two bugs, both in reading an import. None was found in the figures, suggestions, pins or saving.

Below, ` / ` separates a file's lines, and `⇥` is a tab. Each case starts on the untouched sample,
and takes the import's guesses as they are.

### What was tried

All of it was on the built page, in Chromium.

- 5,400 random steps on 120 small boards: pins, skips, moves, invitations, strikes, marks, merges,
  switches, imports, removals, Undo and reloads. After each, the figures, the list, its credits and
  the testers who are hard to lose matched a separate model, which tried every choice of people.
- About 40 awkward imports: namesakes, the same file twice, one sheet inside another, repeated headings,
  quotes, formulas and old Mac line ends.
- Two tabs, the Back button, full storage, an unreadable save, and backups that were cut short,
  edited, restored twice and undone.
- Double clicks, shortcuts inside forms, dragging a pinned card, a phone's width, and numbers of
  places from -1 to past 2^63.
- 2,000 people and 80 traits, in 2 to 80 categories, with up to 2,000 places. The slowest step took
  3.6 s.

### Bugs

**1. A refusal under Notes or Comments is missed, and that person is suggested.**

- Input: import `Name,Notes,OS,Editor / Ann,declined,Mac,Vim / Bob,,Linux,Vim`.
- Right answer: Ann is declined, or at least the preview says that her refusal won't be recorded.
  README.md says that if no heading is Stage or Status, the stages come from the first column that
  has the answer "declined". SPEC.md says that suggestions never include someone who has declined.
- What it did: the preview said only "2 new volunteers.", and Ann was waiting and first under Invite
  next. For an Ann who was already on the board, `Name,Comments / Ann,Declined` left her waiting and
  suggested, while `Name,Reply / Ann,Declined` gave "Ann will move from Waiting to Declined".

**2. In tab-separated text, a cell's own quote mark swallows rows, or stops the import.** The text
here was written by hand, since there was no spreadsheet program to copy from.

- Input: under "Or paste from a spreadsheet", or as a .tsv file, a sheet with ditto marks:
  `Name⇥OS⇥Editor / Ann⇥Mac⇥Vim / Bob⇥"⇥Zed / Cy⇥"⇥Vim`.
- Right answer: three people, or else a warning. README.md says that the preview names each row
  that's left out.
- What it did: the preview said "2 new volunteers." and named no row. Cy was lost, and Bob got Cy's
  editor and an OS called "Zed Cy". It can also give one person another's refusal. With Ann and Bob
  waiting, `Name⇥OS⇥Stage / Ann⇥"⇥ / Bob⇥"⇥declined` declined Ann, and left Bob suggested.
- One cell such as `Has a 27" screen` or `Robert "Bob" Lee` has the whole paste refused, with "That
  couldn't be read as CSV". Those are ordinary cells, and should be read as they're written.

### For the owner to decide

These follow README.md, or it's silent on them, but each could hurt a user.

Someone who declined can be suggested, with no warning:

- **Only one column is read for refusals.** `Name,Stage,Status,OS,Editor / Ann,Waiting,Declined,Mac,Vim`
  makes "Declined" a trait, and suggests Ann. With no Stage column, "Declined" under an earlier
  heading such as Gender declines that person, and the real refusals further right become a trait.
- **A namesake can take their refusal, depending on the order of the rows.**
  `Name,Email,Stage,OS,Editor / Sam,a@x.io,,Mac,Vim / Sam,,declined,Linux,Zed / Sam,b@x.io,,Linux,Zed`
  declines the first Sam, overwrites their traits, and suggests the second. With the refusal last,
  that row is left out and reported.
- **They can come back on a second card.** If "Ann Lee" declined and has no address, a row for that
  name with two spaces, or a non-breaking one, is a new volunteer who looks just the same. So is
  "Ann Lee" under a new address.

Work can be lost:

- **Rows that share an address become one card.** Ann and Bob, both under qa@x.io, leave only Ann,
  with Bob's traits. The preview says "1 already listed", and names neither.
- **A replaced board can't always be brought back.** The question says "You can undo this until you
  reload or close the page", but any change in another tab ends that too. "Start an empty board"
  also doesn't name the refusals that it forgets, as a restore does.
- **A split takes impossible marks, and an import's preview doesn't say so.** Mark "Linux, Win" +
  Xcode impossible, and import a file that switches OS to several answers. The preview only says that
  the trait "will be split". Win + Xcode is then a gap, and someone is suggested for it.
- **Switching on several answers forgets some renames.** Rename "Both" to "Mac, Linux", switch on,
  and import the same file again. That person's Mac and Linux are replaced by a new "Both". Likewise
  "Yes, daily", once renamed to "Daily", adds a trait "Yes".
- **An import drops a new note** if the card already has one, and doesn't say so.

The page does say these:

- A refusal whose address has non-ASCII letters is left out, so that person is still suggested.
- An old sheet declines someone again who has since volunteered, even if they're pinned.
- "The best choice found" can be well short. Among 2,000 people, 25 had all 250 pairs between them,
  and the page's 25 filled 236. Among 300 people, it filled all 250.

### What's called proved

Two slips, planted in a scratch copy, left all 289 claims proved and all 220 tests passing. One was a
merge that wipes its people's notes, and the other was clearing the sample resetting the places. The
committed page does both jobs rightly. README.md now says that neither is proved or tested.

## 2027-01-09, a second review, at 7d6b5d3

Two more bugs, both small. The program hasn't changed since the first review, so its two still stand.
The cases are written as they are above.

### What was tried

This looked where the first review didn't, again on the built page in Chromium.

- Boards and backups made by five earlier builds, back to the first. All opened with the same cards,
  figures and suggestions. An old build's tab, left open, couldn't save over a pin, and said so.
- Searching, sorting, filtering and paging in Gaps and People. The Board's search, its trait filter
  and its copied addresses, including while the board was replaced.
- Setup's fields when a name is refused, a merge is cancelled, or another tab saves. Undo and Redo
  through all 100 steps.
- The keyboard on the map, cards and menus, held keys, Undo during a drag, and touch.
- About 30 imports of other kinds: separators in headings, UTF-16 and Windows-1252, odd addresses,
  and an export of formulas and apostrophes, which came back the same.
- Blocked storage, a page served without HTTPS, and very long names.
- Each screen, and a pair's and a person's details, with 2,000 people and 80 traits. A whole import took
  up to 8 s. The slowest other step took 7 s, with nearly everyone ticking everything.
- 6,000 people in three imports, and a file of 200,000 rows, which was refused.

### Bugs

**1. After an import or a restore, the Board's filter can name one trait and show another's people.**

- Input: on Board, choose Windows under "Filter by traits". Without leaving that screen, import
  `Name,Email,OS,Editor / Ann,ann@x.io,macOS,Vim / Bob,bob@x.io,Windows,Zed / Cy,cy@x.io,Linux,Vim`.
- Right answer: Bob alone, since he's the only one with Windows, or else everyone, with the filter
  cleared.
- What it did: the filter still said Windows, and showed Ann and Cy but not Bob. "Copy their email
  addresses" gave `ann@x.io, cy@x.io`. With Linux as the filter, it showed nobody, though Cy has it.
  Leaving the screen clears the filter.
- Restoring a backup does the same, and so does an import after an Undo. Import
  `Name,OS,Editor / Ann,Mac,Vim` and then `Name,OS / Bob,Linux`, filter by Linux, Undo, and import
  `Name,OS / Cy,Windows / Bob,Linux`. Linux then shows only Cy.
- An open "Add a volunteer" form changes its answers likewise. With Windows chosen, and the first
  sheet's Ann and Bob imported in another tab, the form showed no OS and the editor Vim, and saved that.

**2. A tab-separated paste with commas in its headings can be split at the commas, and then can't be
imported.**

- Input: under "Or paste from a spreadsheet",
  `Name⇥OS (Mac, Linux, Windows)⇥Editor (Vim, Zed) / Lee, Ann⇥Mac⇥Vim / Ray, Bob⇥Linux⇥Zed`.
- Right answer: three columns and two people. Every line has just two tabs, and the page offers to
  take a paste from a spreadsheet.
- What it did: it showed four columns, the first headed `Name⇥OS (Mac`, and said "Choose the column
  that has the names." None of them has just the names, and there's no way to choose the separator.
- 300 such rows did the same. So did the single row `Ann⇥Mac, Linux⇥Vim` under those headings. With
  no commas in the rows, it was read rightly.

### For the owner to decide

These follow README.md, or it's silent on them, but each could hurt a user.

Someone who declined can be suggested, with no warning, in two more ways:

- **Outside a Stage or Status column, only the bare word "declined" counts.** "yes" under a heading
  Declined, or "Declined (no time)" under Reply, becomes a trait, and that person is suggested.
- **The preview doesn't name a refusal that matches no card.** With Ann waiting,
  `Name,Email,Stage / Anne,,declined` says only "1 new volunteer.", and Ann is still suggested.

An import can lose what the file says:

- **Two columns with one heading become one category, and the later answer wins.**
  `Name,OS,Version,Editor,Version / Ann,Mac,14,Vim,9 / Bob,Linux,6,Zed,` drops Ann's 14, and makes
  four gaps for it that nobody has. The preview says only "2 new volunteers."
- **A second row's stage is dropped unless it's a refusal,** even for someone who's new in that file.
  `Name,Stage,OS,Editor / Ann,Waiting,Mac,Vim / Ann,Active,Mac,Vim` leaves Ann waiting and suggested.
  The preview says "1 already listed", and doesn't name her.
- **An address column under another heading, such as "Email:", is guessed as "Leave out"** once it has
  more than 12 addresses. If that guess is accepted, two people called Sam become one card.

Smaller things:

- Removing a trait that nobody has asks no question, and takes its impossible marks. On an empty
  board, removing Xcode takes five of the nine.
- Correcting a skipped person's name ends their skip.
- "Search the cards" finds nobody for `linux neovim`, while People's search finds six.
- The map cuts long names short, so "Microsoft Visual Studio 2019" and "… 2022" have the same heading.
- After typing a trait's new name, the first click on a Remove button below it does nothing.
- A board can grow past 2,000 people, and then its own CSV export is refused by an import.
