# Beta Coverage Board

This is a web page for a team that has hundreds of beta volunteers and time to support a few. It
works out which pairs of traits, such as Linux + Neovim, have no active tester, and proposes the
invitations that fill the most of those gaps. It also marks the testers whose departure would leave
a pair untested. It has no server and sends no email, and the board is saved in your browser.

## Starting it

The page is written in Stet, whose pages are experimental, and needs Node 22.15 or later. Run this
in the project's folder, and open http://127.0.0.1:8080.

    stet run --watch

To put it on a host, run `stet release`, which writes the site to site/dist.

## Choosing your first invitations

The page opens on a sample of 240 made-up people. Choose **Import your volunteers**, and paste these
rows under "Or paste from a spreadsheet".

```
Name,Email,Stage,OS,Editor
Ann,ann@example.com,Active,Mac,Vim
Bob,bob@example.com,,Linux,Vim
Cy,cy@example.com,,Mac,Zed
Di,di@example.com,,Mac,Vim
Ed,ed@example.com,Declined,Linux,Zed
```

1. Choose **Continue**. The page guesses what each column holds, and its preview says "5 new
   volunteers." Leave "Clear the sample board first" ticked, and choose **Import**.
2. Ann tests one of the four pairs. **Invite next** lists Bob and Cy, and says "2 invitations would
   fill 2 of 3 open gaps." Di would add nothing to Ann, and Ed has declined, so neither is listed.
3. Write to Bob yourself, and then choose **Invite** beside his name. He now holds one of the 30
   places, but coverage stays at 25% confirmed, since he isn't testing yet.
4. When he starts, go to **Board**, open the menu on his card, and choose **Move to Active**.
   Coverage rises to 50%, and the Coverage screen lists Ann and Bob under **Hard to lose**.

## Finding your way around

- **Coverage** has a square for each pair. Point at a person to light up their pairs. Choose a
  square to see who has it, or to mark it impossible.
- **Board** has a card for each person who's waiting, invited, active or gone quiet. Drag a card to
  another lane, or use its menu, which also records that someone has declined. Choose a name to see
  that person's details.
- **Gaps** and **People** are tables to search and sort. Those who declined are under People.
- **Setup** has the number of places, and your own categories and traits.
- The ⋮ menu imports, exports, backs up and starts from scratch, and `?` lists the shortcuts.

## What's proved and what's only tested

Each rule below is given once. Those under **Proved** hold for every board, by claims in
site/src/rules. Those under **Only tested** have no proof, and rely on examples, on generated
inputs, or on comparison with a plain model. The proofs stop at these points:

- They say nothing about what's drawn, which values a control passes to a rule, or fitting a phone.
  Those are only tested, and the first screen is compared with a plain model on generated boards.
- They start once a file has been read into rows, and each column has a use. They say nothing about
  a row that's misread, or a refusal that's put in other words.
- When something "stays", that means through the page's own changes. That it also lasts through a
  reload is only tested. Undo, Redo, a backup and starting over replace the whole board, so they can
  take back a refusal, a mark, a strike or a pin.
- They take Stet's Unicode lower case and name keys as given, and say nothing about a call that
  panics or runs out of memory.

## The rules

### Coverage

Proved:

- The pairs are exactly those of two current traits from different categories, less the impossible
  ones, and each counts once. So an impossible pair is never a gap, or the reason for a suggestion.
- A person has each possible pair on their card that isn't struck out, and counts once for it. They
  count for no other pair, in the figures, sole testers, best backups or suggestions.
- Only active testers confirm a pair, and it's a gap exactly when none has it. Invited and waiting
  people have counts of their own. A gap is open if nobody who's invited has it.
- A tester is marked for exactly the pairs that no other active tester has. If they move to another
  stage, those pairs go untested, and every other pair that was tested still is.
- The other pairs beside a person are exact too: the gaps that they'd fill, the possible pairs on
  their card, and the impossible ones that they're flagged for. Nobody who's waiting or invited has
  more of a tester's sole pairs than their best backup.
- A card is flagged for an impossible pair only if one of its two traits is impossible with all of
  that person's traits in the other's category, whatever is struck out. Their other pairs still
  count.
- An impossible mark stays until it's taken off, one of its two traits is removed, or the board is
  cleared. Apart from a merge, only marking a pair adds one.

Only tested:

- Each list of pairs in a person's details is in Setup's order, by first trait and then second. That
  sorting them loses none is proved.
- Cards are in order of how much they matter to the coverage, and can't be arranged by hand.

### Stages and places

Proved:

- Each invited or active person holds one place, however many traits they have, and the rest are
  free.
- A move by hand records what has happened, so it may exceed the places. Nobody is then suggested
  until there's room.
- Someone who declined can only be moved to Waiting, for when they volunteer again. Their refusal
  stays until then, or until their card is removed or the board is cleared.

Only tested:

- The page warns when a move exceeds the places, and before a card is removed, since that forgets a
  refusal.

### Suggestions

Proved:

- They never exceed the free places, and nobody is suggested twice.
- Everyone who's suggested is waiting, so nobody whose card is under Declined or Gone quiet is.
- Anyone without a pin fills an open gap that nobody above them has. Each gap is credited to the
  first suggested person who has it, and exactly the rest are left open. A place is only left empty
  if nobody who's waiting, and hasn't been skipped, has one of those.
- Accepting them all at once invites them all, and leaves open just the gaps that the plan said.
  Even if they're out of date, it only moves waiting people to Invited, and can't overfill the
  board.
- Inviting one of them leaves the others suggested, in the same order. Only someone who has no pin,
  and then adds no gap, drops out, and only their place can go to someone new, at the end. The new
  list leaves no gap open that the old one would have filled, so accepting them one at a time, in
  any order, does as well as accepting them all.

Only tested:

- They fill the most gaps that any pins leave. On small boards the search is compared with trying
  every choice, and with any budget it only says "No other choice fills more" if that's so. With
  pins listed, it adds "with your pins".
- On a large board, such as a first import, the search runs out of budget, improves its choice by
  swapping people, and says "That's the best choice found". That may not be the best there is. On 30
  boards of 300 people it has to come within 2 gaps of a much longer search, and within 0.3 on
  average.
- The page carries its list on whichever control or tab invites. Any other change, a skip, Undo or a
  reload works it out afresh, and on a large board that may give other people.
- Skip only lasts until the page is reloaded.

### Pins

Pin someone you've promised to invite, or unpin them, from their details or their card's menu.

Proved:

- Only someone who's waiting gets a pin, and it goes after the others. Pinning or unpinning works
  the list out afresh, and changes no card, trait or mark, or the places.
- Pinned people who are waiting head the suggestions in the order of their pins, even if they add no
  gap. One is only left off if earlier pins have taken every free place.
- A pin stays, in its order, until it's taken off, its card is moved to Invited or Active or is
  removed, or the board is cleared. So it lasts through edits and imports, and someone who goes
  quiet or declines has their turn again if they're moved back to Waiting.
- Nobody is pinned twice, or while they're invited, active or not on the board. If a hand-edited
  backup has such a pin, it's dropped.

Only tested:

- A pinned person's card and row say Pinned, and the row offers Unpin in place of Skip. Pins that
  there's no place for are named below the list. A pin can still be taken off someone who has gone
  quiet or declined.
- Pinning someone ends their skip, in every tab, and neither unpinning nor Undo brings the skip
  back.

### Traits and categories

Proved:

- A board has up to 80 traits.
- Nobody has two traits in a one-answer category, one that's been removed, or one twice, even on a
  board that's read from the browser or from a backup.
- Removing a trait or a category leaves everyone's other traits alone, and so does a merge.
- A merge says that two traits are the same thing. The kept one gets the other's people, all of its
  names and its impossible marks.

Only tested:

- A merge leaves the rest of each card alone, and is refused unless both traits are in one category.
- A new name can't be blank or already in use there. Renaming a trait to its neighbor's name offers
  to merge them.
- A card that's given two traits in a one-answer category keeps the last.
- A rename remembers the old name. An import reads a trait's earlier names as that trait, within its
  category, and a category's as that category, also when guessing columns. Only Setup shows them.
- Names that differ only in case, or in the spaces around them, are the same.
- A current name wins. Adding or renaming something to an earlier name hands that name over, with no
  merge. Removing a trait or a category forgets its names.
- A trait that's chosen in the Board's filter, a form or a pair's details never turns into another,
  and the Board only shows cards that have every trait in its filter. It stays chosen through a
  rename.
- If a chosen trait is removed or merged away, or Undo or a replaced board takes it, it leaves the
  filter, the form names it as dropped, and the details close. That can happen even if the new board
  has a trait of the same name. A new name that was being typed for it in Setup is refused.

### Several answers and strikes

In Setup, each category has a switch that lets a card have any number of its traits. If someone
doesn't use two of their traits together, strike that pair out in their details, or bring it back
there.

Proved:

- Switching on removes just the traits whose names have a separator, with their impossible marks and
  strikes, or else fails and changes nothing. Nobody loses another trait, or gains one unless theirs
  was split.
- While it's on, no trait there has a separator in its name. Switching off is refused exactly when a
  card has several, even a declined one.
- A strike stays until it's brought back, or its card loses one of the two traits, is removed or is
  cleared with the board. In an import, what counts is the traits that the whole file leaves that
  person.
- After a merge, the kept trait's pair is struck exactly if it was under each of the two that the
  person had. Otherwise, only striking adds one.

Only tested:

- Each switch starts off, also on the sample and on older boards and backups.
- A separator is any semicolon, or a comma outside round brackets. A bracket that's left open runs
  to the next semicolon, which closes it. Blank and repeated answers are dropped.
- Switching on first asks, and names the traits that will be split. Their people get the parts,
  which are found or made as an import would. The category's other traits forget any earlier names
  that have a separator. It only fails if the board would pass 80 traits.
- While it's on, adding or renaming a trait to a name that has a separator is refused. When
  switching off is refused, the page says how many cards have several.

### Telling people apart

Two entries are one person if their email addresses match, or if either has none and their names do.
The proofs know a person by this rule. These are only tested:

- In a person's name, case doesn't matter, and any run of spaces of any kind, even zero-width ones,
  counts as one space. A card keeps its name as it was written.
- The form refuses a second card for one person. The search for their first card is proved, except
  that an edit passes over a card that it already matched, unless they'd share an address. So an
  older board that has two cards for one name keeps both, and either can be edited.
- An email address with non-ASCII letters is refused, by the form and by an import.

### Importing and exporting

An import reads up to 2,000 rows, from a file in UTF-8 or a paste. It reads the text, gives each
column a use, may clear the sample, and then takes the rows in order.

**Reading the text** is only tested.

- If the row of headings has a tab outside quotes, only tabs separate the cells. The same goes for
  text that starts with a blank row of tabs, and can for a lone heading with tabs in the rows below
  it. Any other text is read as CSV, with commas, semicolons or bars, and a stray quote mark refuses
  it.
- In tab-separated text, a tab always ends a cell. A cell is quoted only if it starts with a quote
  mark, closes with another at its very end, and doubles any between. It may then span lines. Any
  other cell is read as it's written, such as `27" screen` or a ditto mark.

**Guessing the columns** is only tested. The page shows each guess with a few example cells, each in
quotes, and any can be changed. One column has to be the Name.

- A heading such as Status or Notes is guessed as that column before any category of the same name.
- The first column that's headed Stage or Status is guessed as Stage. If there's none, the guess is
  the first column that has a cell of just "declined", and that isn't guessed as the Name, Email or
  Note. So the first that's headed Note, Notes, Comment or Comments is never guessed as Stage.
- "Several answers" is guessed for a category that's on, or when a cell that isn't a known trait
  holds two answers that each stand alone elsewhere in the column. You may have to choose it by
  hand, as when everyone who ticked Linux also ticked something else.
- A new category is only guessed for a column of up to 12 answers, counted after any splitting.

**Clearing the sample** is proved to take only its made-up people, with their pins and strikes, and
to leave the traits alone if anyone else is there. These are only tested:

- It can tell which cards are made up, and it keeps the number of places and real people's pins.
- If nobody else is there, its categories, traits and impossible marks go too. The page says so.

**Taking the rows** is proved to keep to these rules:

- It makes no second card for anyone, and forgets no refusal. Whoever had declined still has, and is
  recognized as before. It never moves an active tester, and only moves others to Declined.
- Each row that it can read ends up with a card. If the column that's used for Stage says declined,
  so is that card, unless they're active. Neither is proved for a name that's on two cards, or on a
  declined card with no address. For a row with no name, they're proved if its address was on a card
  before the import.
- A row only changes a card that has its address, or that's the only one it fits so far. No card is
  renamed, loses its address or is made without a name.
- If a row has the word "declined" in a column that isn't used for Stage, Name or Email, that
  person's card is declined once the whole file is in, or the import reports the line, the person
  and the column.
- It never switches a category off, and only switches an existing one on if a column is for several
  answers.
- It keeps the places, traits, earlier names and impossible marks, and never makes a trait or a
  category for a name that the board remembers. The exception is what's lost by switching a category
  on.

These rules about the rows are only tested:

- Each row's name, address and stage are read from their columns, and a refusal is only recorded
  from the one that's used for Stage. A sheet that still says "declined" moves back someone who has
  volunteered again, unless they're active by then.
- A row's answers replace that person's traits in the category, and a row with none leaves them.
- A card with no address takes the first that's given for its name, unless it's declined. Then the
  row is left out, and so is one that fits several cards by name alone, or has a bad address or an
  unknown stage.
- A row with no name is for the card that has its address, even one from further up the file, and is
  reported under that card's name. If there's none, it's left out.
- The use "Several answers" switches that column's own category on, and a new category is only made
  once a row answers it. The cells for a category that's on are always split, even if the column's
  use is "Traits", and two columns for it add up.
- The preview names each row that's left out, each card that will move, each active tester who stays
  put despite a refusal, and each switch with the traits that it will split.
- Outside Stage, Name and Email, "declined" is found as a whole word, in any case. The preview says
  that no refusal will be recorded, unless that card ends up declined. A heading that has the word
  gets one warning.

**The CSV export** is only tested. It joins traits with "; ", in Setup's order, and has no strikes
or pins. Importing it into the board that it came from changes nobody's traits or strikes.

### Saving, Undo and backups

Proved:

- A saved board or a backup is checked each time that it's read, and is refused unless its people,
  traits and categories have ids of their own that won't be given to new ones, its categories are in
  order, and each trait's category exists. It also has to keep to the limit of 80 traits and the
  rule on separators. The page's own changes are proved to keep to all of those.
- Before a restore, the page finds exactly the refusals that the backup lacks, apart from the
  made-up people's. If a name alone fits several of the backup's cards, they all have to be
  declined.

Only tested:

- Switches, strikes, pins in their order, and earlier names are saved, backed up and undone with the
  board. The sample and older boards have no pins.
- The last 100 changes can be undone, until the page is reloaded or another tab changes the board.
- Restoring a backup replaces the whole board. Its question first names the people whose refusals
  will be forgotten.
- A saved board or a backup still opens if a card has a trait that's been removed, or one too many.
  That trait is dropped, and restoring such a backup warns of it first.
- If a saved board can't be read, a notice offers its exact text for download. The notice stays
  through changes and reloads, on any board, until that text is discarded and that's confirmed. Each
  such text has a notice of its own.
- If the board changes while the page is asking a question, as it can in another tab, a yes does
  nothing and says so. A form won't save over a card that has changed since it opened.

## Known limits

- Outside the Stage column, "declines", "opted out" or a "no" under "Interested?" gets no warning,
  and that person can be suggested. "Hasn't declined" does get one.
- Someone who declined can be suggested on a second card, under a new address, or with no address
  and another spelling.
- If a name fits just one card, and the row or the card has no address, a namesake's row can change
  that card's traits, give it an address or mark it declined. So the order of namesakes' rows can
  decide who gets a refusal.
- Rows that share an address become one card.
- Two one-answer columns with one heading become one category, and the later answer wins.
- A person's second row can't change their stage, except to Declined, or replace their note.
- A board can grow past 2,000 people, and then an import refuses its export.
- A one-column paste is read as CSV, and a file whose lines end in a lone carriage return is
  refused.
- In tab-separated text, no cell can hold a tab, and one that looks quoted is taken to be, so
  `"Bob"` loses its quote marks. If a row's last cell opens a quote that a later line closes before
  any tab, as when one row ends with a ditto mark and the next starts with one, those lines are read
  as one row.
- If another tab replaces the board, a person's open details may show someone else.
- With 300 people and 25 traits, a change took about 0.05 s in Chromium. With 2,000 people and 80
  traits it took about 0.7 s, or 1 s with up to three answers in each category, and 3 s with nearly
  everyone ticking everything. Pins add little to that.

## Working on the code

A change has to pass both of these.

    stet prove --thorough
    stet test --thorough --scripts

The code is in site/src, and tests are beside what they test. They share the boards in
rules/helpers.tests and the page steps in testing.tests.

- rules/ has the rules, with no vars or views. A board only changes through the methods in
  board.stet, whose claims cover any that are added later.
- An import goes through sheet.stet, which reads the text, columns.stet, which guesses the uses, and
  intake.stet, whose steps are in rules/intake/. views/preview.stet puts its report into words.
- state.stet saves the board and keeps its history, and rescue.stet looks after saves that can't be
  read. package.stet makes every question go through the one function that checks for another tab's
  changes.
- views/ has the screens and dialogs. A trait's id can pass to another trait when the board is
  replaced, so a view that holds a chosen one keeps it in a `Choices`.

A spec function or a test's plain model may look like a copy of the code that it checks. Keep them
separate, so that one slip can't change both. Reading a saved board runs `Catalog.settle`,
`has_separator` and `lasting_pins`, so an edit to any of them needs `stet accept`.

The page uses Stet's look, data_table, sortable, undo, uploads, icons, avatar, dialog, toasts, tabs,
menus, tooltips, shortcuts, relative_time and MultiSelect. The map is a plain table and not a
data_table, since it's a staircase with grouped headings on two sides, and has no rows to sort or
filter. The form has plain checkboxes and not a MultiSelect, since a category's few traits are to be
seen and ticked, and not searched for. Nothing here calls for panes, zooming, a tree, code or a
diff.
