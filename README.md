# Beta Coverage Board

A web page for a team with hundreds of beta volunteers and time to support a few. It works out which
pairs of traits, such as Linux + Neovim, have no active tester, and proposes the invitations that
fill the most of those gaps. It has no server and sends no email. The board is saved in the browser.

It's written in Stet, whose pages are experimental.

    stet run --watch                  # serves it at http://127.0.0.1:8080
    stet prove --thorough
    stet test --thorough --scripts
    stet release                      # writes the site to site/dist

## Using it

It opens on a sample of 240 made-up people. Import your own from a CSV file, or start from scratch.

- **Coverage** has a square for each pair, the people to invite next, and the testers who are hard
  to lose. Point at a person to light up their pairs. Choose a square to see who has it, or to mark
  it impossible.
- **Board** has a card for each person who's waiting, invited, active or gone quiet. Drag a card to
  another lane, or use its menu, which also records that someone has declined. Choose a name to see
  that person's pairs, and to strike any out. Each list of pairs there is in Setup's order, by first
  trait and then second.
- **Gaps** and **People** are tables to search and sort. Those who declined are under People.
- **Setup** has the number of places, and your own categories and traits.

The last 100 changes can be undone, until the page is reloaded or another tab changes the board. The
⋮ menu imports, exports and backs up, and `?` lists the shortcuts.

## Reading a spreadsheet

**A refusal is only recorded from the one column that's used for Stage.** The first column that's headed
Stage or Status is guessed as that. If there's none, the guess is the first column that has a cell of
just "declined", and that isn't guessed as the Name, Email or Note. So the first column that's headed
Note, Notes, Comment or Comments is never guessed as Stage, though any column can be chosen by hand.

- If a row has the word "declined", in any case, in a column that isn't used for Stage, Name or Email,
  the preview names the line, the person and the heading, and says that no refusal will be recorded. It
  doesn't if their card is declined once the whole file is in. Such a column also gets one warning if
  its heading has the word.
- **The limit is that it only knows that whole word.** Outside the Stage column, "declines", "opted out"
  or a "no" under "Interested?" gets no warning, and that person can be suggested. "Hasn't declined"
  does get one.

**If the row of headings has a tab outside quotes, only tabs separate the cells.** Any other text, even
a paste of one column, is read as CSV, with commas, semicolons or bars, and a stray quote mark refuses it.

**In tab-separated text, pasted or from a file, a tab always ends a cell.** A cell is quoted only if it
starts with a quote mark, closes with another at its very end, and doubles any between. It may then span
lines. Any other cell is read as it's written, such as `27" screen` or a ditto mark.

- **The limit is that no cell can hold a tab, and one that looks quoted is taken to be.** So `"Bob"` loses
  its quote marks. And if a row's last cell opens a quote that a later line closes before any tab, as
  when one row ends with a ditto mark and the next starts with one, those lines are read as one row.

## Several answers in a category

In Setup, each category has a switch for several answers. It starts off, also on the sample and on
older boards and backups. With it on, a card may have any number of that category's traits.

- Answers are separated by any semicolon, or a comma outside round brackets. Blanks and repeats are
  dropped. A bracket that's left open runs to the next semicolon, which closes it.
- Switching on splits each trait whose name has a separator, after a question that names them. Its
  people get the parts, which are found or made as an import would, and it's removed with its marks
  and strikes. The category's other traits forget any earlier names that have a separator. If the
  board would end up with more than 80 traits, nothing changes.
- While it's on, adding or renaming a trait to such a name is refused. Switching off is refused while
  any card has several, even a declined one, and says how many do.
- A person has every pair of their traits from different categories, and still holds one place.
- A card is flagged for an impossible pair only if one of its two traits is impossible with all of
  that person's traits in the other's category. That goes by their traits, whatever is struck out.

Striking out:

- A person's details list their possible pairs, and any can be struck out or brought back. A struck
  pair doesn't count for them in the figures, squares, sole testers, best backups or suggestions.
- A strike lasts through moves, edits and imports, until the card loses one of its two traits. If a
  file has several rows for one person, what counts is the traits that the whole file leaves them.
- After a merge, someone who had both traits has the kept one once. Its pair is struck only if it was
  struck under each of those two that they had.
- Strikes and switches are saved, backed up and undone with the board.

Import and export:

- Choosing "Several answers" as a column's use switches its category on. The preview says so, and
  names any traits that will be split. A new category is only made once a row answers it. An import
  never switches one off, and always splits the cells for a category that's on, even if the column's
  use is "Traits".
- That use is guessed for a category that's on. It's also guessed when a cell that isn't a known trait
  holds two answers that each stand alone elsewhere in the column. A new category is only guessed for
  a column of up to 12 answers, and that limit then counts the split ones. **You may have to choose it
  by hand,** as when everyone who ticked Linux also ticked something else.
- Each answer is read by current and earlier names. A row's answers replace that person's traits in
  the category, and a row with none leaves them. Two columns for such a category add up.
- The CSV export joins traits with "; ", in Setup's order, and has no strikes. Importing it into the
  board that it came from changes nobody's traits or strikes. Clearing the sample first does take the
  made-up people's strikes, along with their cards.

## Pins

Pin someone you've promised to invite, from their details or their card's menu, and unpin them there.
Only someone who's waiting can be pinned. Their card and their row under Invite next say Pinned.

- Pinned people head Invite next in the order that they were pinned, even if they add no gap, and
  Invite all includes them. The rest of the list is chosen to fill the most gaps that they leave. Each
  gap is credited to the first person listed who has it.
- With pins listed, the assurance that no choice fills more adds "with your pins".
- A pinned row offers Unpin in place of Skip. Pinning someone ends their skip, in every tab, and
  neither unpinning nor Undo brings the skip back.
- Pinning or unpinning moves nobody, and works the list out afresh. Inviting someone on the list keeps
  it steady, and a pinned person stays even if they then add no gap.
- A pin lasts through edits and imports, until it's taken off, or they're moved to Invited or Active.
  It also goes with a card that's removed, as a made-up person's is when the sample is cleared.
- Pins are saved, backed up and undone with the board. The sample and older boards have none, and the
  CSV export leaves them out. If a hand-edited backup pins someone twice, or pins someone who's
  invited, active or not there, that pin is dropped.

Two older rules come before a pin:

- **The list never exceeds the free places.** If there are more pins than that, the earliest are
  listed. The others keep their pins, and are named below the list until there's room.
- **Nobody who has declined is listed,** and nor is someone who has gone quiet. They keep their pin,
  which can still be taken off, and have their turn again if they're moved back to Waiting.

## The rules, and what's proved

These are proved for every board, by claims in site/src/rules.

Coverage:

- **The pairs are exactly those of two current traits from different categories,** less the
  impossible ones, and each counts once. So an impossible pair is never a gap, or the reason for a
  suggestion.
- **A person counts once for each possible pair on their card that isn't struck out,** and for no
  other. That's what it means below for someone to have a pair.
- **Only active testers confirm a pair.** A pair is a gap exactly when no active tester has it.
  Invited and waiting people have counts of their own.
- **A tester is marked for exactly the pairs that no other active tester has.** If they move to
  another stage, those pairs go untested, and every other pair that was tested still is.
- **The other pairs beside a person are exact too:** the gaps that they'd fill, the possible pairs on
  their card, and the impossible ones that they're flagged for. Nobody who's waiting or invited has
  more of a tester's sole pairs than their best backup.

Suggestions:

- **They never exceed the free places,** which are the places less those who are active or invited.
  Nobody is suggested twice.
- **Nobody whose card is under Declined is suggested.** Everyone who's suggested is waiting.
- **Pinned people who are waiting head the list, in the order of their pins.** One is only left off if
  earlier pins have taken every free place.
- **Anyone without a pin fills an open gap that nobody above them has.** An open gap is one that nobody
  has been invited for. It's credited to the first suggested person who has it, and exactly the rest
  are left open. A place is only left empty if nobody who's waiting, and hasn't been skipped, has one
  of those.
- **Accepting them all at once invites them all,** and leaves open just the gaps that the plan said.
- **Inviting one of them leaves the others suggested, in the same order.** Only someone who has no pin,
  and then adds no gap, drops out, and only their place can go to someone new, at the end. The new list
  leaves no gap open that the old one would have filled, so accepting them one at a time, in any order,
  does as well as accepting them all. Pinning or unpinning starts the list afresh.
- **Accepting them only moves waiting people to Invited, and can't overfill the board,** even if
  they're out of date.

Changes:

- **Nobody has two traits in a one-answer category,** one that's been removed, or one twice. That
  includes a board that's read from the browser or from a backup. Switching off several answers is
  refused exactly when a card has several. While they're on, no trait there has a separator in its name.
- **Switching on several answers removes just the traits that have a separator,** with their impossible
  marks and strikes, or else fails and changes nothing. Nobody loses another trait, or gains one unless
  theirs was split. Which parts they get is only tested, and so are what counts as a separator, and
  that it only fails past 80 traits.
- **A strike stays** until it's brought back, or its card loses one of the two traits, is removed or is
  cleared with the board. That holds across a whole import. After a merge, the kept trait's pair is
  struck exactly if it was under each name that the person had. Otherwise, only striking adds one.
- **Pinning or unpinning changes no card, trait or mark, or the places,** so it moves nobody and changes
  no coverage figure. Only someone who's waiting gets a pin, and it goes after the others.
- **A pin stays, in its order,** until it's taken off, its card is moved to Invited or Active or is
  removed, or the board is cleared. That holds across a whole import. Nobody is pinned twice, or while
  they're invited or active, even on a board that's read from the browser or from a backup.
- **A refusal stays** until that card is moved to Waiting or removed, or the board is cleared.
- **An impossible mark stays** until it's taken off, one of its two traits is removed, or the board
  is cleared. A merged trait has the marks of both. Otherwise, only marking a pair adds one.
- **Removing a trait or a category leaves everyone's other traits alone.** So does a merge, which gives
  the kept trait all of the other's names. A merge also leaves the rest of each card alone, but that
  isn't proved, and no test checks the addresses or notes.
- **An import makes no second card for anyone, and forgets no refusal.** Whoever had declined still
  has, and is recognized as before. It never moves an active tester, and only moves others to Declined.
- **Each row that an import can read ends up with a card.** If the column that's used for Stage says
  declined, so is that card, unless they're active. Neither is proved for a name that's on two cards,
  or on a declined card with no address. For a row with no name, they're proved if its address was on
  a card before the import. No card is renamed, loses its address or is made without a name.
- **"Declined" in a column that isn't used for Stage, Name or Email is never passed over.** That person's
  card ends up declined, or the import reports the line, the person and the column. Finding the word in
  a cell is only tested. So are naming the person of a row that has no name, not reporting other rows,
  and that the preview shows the report.
- **A row only changes a card that has its address, or that's the only one it fits.** Rows are read in
  order, so a namesake further down the file doesn't count yet.
- **An import never switches a category off,** and only switches an existing one on if a column is for
  several answers. That it's the column's own category is only tested.
- **An import keeps the places, traits, earlier names and impossible marks,** and never makes a trait
  or a category for a name that the board remembers. The exceptions are what's lost by clearing the
  sample first, or by switching a category on.
- **Clearing the sample for an import takes only its made-up people,** and leaves the traits alone if
  anyone else is there. Telling which cards are made up is only tested. It also keeps the number of
  places, but that's neither proved nor tested.
- **Before a restore, the page finds exactly the refusals that the backup lacks,** apart from the
  made-up people's. That the question names them is only tested.

Where the proofs stop:

- They're about the rules, and not about what's drawn, or which values a control passes to a rule.
- They know a person by the rule for names and addresses below. So someone who declined can still be
  suggested on a second card, under a new address, or with no address and another spelling.
- They start once a file has been read into rows, and each column has a use. They say nothing about a
  row that's misread, or a refusal that's put in other words.
- "Stays" means through the page's own changes. That it also lasts through a reload is only tested.
- Undo, Redo, a backup and starting over replace the whole board, so they can take back a refusal, a
  mark, a strike or a pin. Clearing a sample that has no real people on it takes its traits and marks
  too.
- They take Stet's Unicode lower case and name keys as given, and say nothing about a call that
  panics or runs out of memory.

A saved board or a backup is checked each time that it's read, and is refused unless all of these
hold. The page's own changes are proved to keep to them.

- Each person, trait and category has an id of its own, which won't be given to a new one.
- The categories are in order, and each trait's category exists.
- There are at most 80 traits, and none has a separator while its category allows several answers.

These are only tested:

- **That the suggestions fill the most gaps.** On small boards the search is compared with trying
  every choice, and with any budget it only says "No other choice fills more" if that's so. On a large
  one, such as a first import, it runs out of budget, improves its choice by swapping people, and
  says "That's the best choice found". That may not be the best there is. On 30 boards of 300 people
  it has to come within 2 gaps of a much longer search, and within 0.3 on average.
- **That the rest of the list fills the most gaps that the pins leave.** It's the same search, and is
  compared with trying every choice after generated pins, moves and invitations.
- **That with nobody pinned, the suggestions are as they were before there were pins.** That's tried on
  two recorded lists and the sample's figures.
- That a pin ends a skip, that pins keep their order when they're saved, and that clearing the sample
  leaves real people's pins.
- The order of the pairs in a person's details. That sorting them loses none is proved.
- That the page carries its list on from one change to the next, whichever control or tab invites.
- **That importing the board's own export changes nobody's traits or strikes.** It's tried on generated
  boards whose names are full of separators, brackets and quotes.
- Splitting a text into answers, and how many cards are said to stop a switch from going off.
- Reading CSV or tab-separated text, guessing its columns, and each row's name, address and stage.
  Which traits an import leaves on a card, and that it only records the refusals that the file has,
  are compared with a plain model.
- That a rename remembers the old name, which names a split forgets, and which trait or category an
  earlier name stands for. Those are compared with a plain model, after generated edits in Setup.
- That the preview names each card that will move, and each refusal that an import won't record, on
  generated files. That it names each switch and split, and each heading that says "declined", is tried
  on examples.
- That a form or a question that was left open doesn't overwrite another tab's work. package.stet
  makes every question go through the one function that checks.
- **That a chosen trait never turns into another,** and that the Board only shows cards that have every
  trait in its filter. Generated boards are put in place of the one that it was chosen on.
- That an unreadable save is offered until it's discarded, including with two tabs or full storage.
- That two names with the same words match, whatever spaces are between them.
- That the form refuses a second card for one person. The search for their first card is proved,
  except that an edit passes over a card that it already matched, unless they'd share an address.
- Everything that the page draws, and that its controls call the rules with the right values. The
  first screen is compared with a plain model on generated boards.
- Adding and renaming categories and traits, when a merge is refused, exports, saving, undo, two tabs
  at once and fitting a phone.

## Where the brief was silent

- An invitation holds a place. Going quiet or declining frees one, and a quiet person isn't suggested.
- A move by hand records what has happened, so it may exceed the places. The page warns of that, and
  suggests nobody until there's room.
- Someone who declined can only be moved to Waiting, for when they volunteer again. Removing their
  card forgets that they declined, after a warning. Skip only lasts until the page is reloaded.
- A person has at most one trait in each one-answer category. If their card is flagged for an
  impossible pair, their other pairs still count.
- A card that's given two traits in a one-answer category keeps the last, and one that's been removed
  is dropped. A saved board or a backup with such a card still opens, and restoring a backup warns of
  it first.
- Two entries are one person if their email addresses match, or if either has none and their names do.
  So a card with no address takes the first that an import gives for its name, unless it's declined.
  Then the row is left out and reported, and so is one that fits several cards by name alone.
- That has a limit: if a name fits just one card, and the row or the card has no address, a namesake's
  row can change that card's traits, give it an address or mark it declined.
- In a person's name, case doesn't matter, and any run of spaces, of any kind, counts as one space. A
  card keeps its name as it was written. An older board that has two cards for such a name keeps both.
  Either can still be edited, but a row needs one's address to reach it.
- A row with no name is for the card that has its address, even one from further up the file, and that
  card keeps its name. If there's none, the row is left out and reported. A Name column is still needed.
- An email address with non-ASCII letters is refused, by the form and by an import.
- An import updates a known person's traits. If the file says that they declined, and they're waiting,
  invited or quiet, it moves them to Declined. It makes no other move. The preview names each card
  that will move, each active tester who stays put despite a refusal, and each row that's left out,
  as one with an unknown stage or a bad address is.
- So a sheet that still says "declined" moves back someone who has volunteered again, unless they're
  active by then.
- Clearing a sample that has no real people for an import also takes its categories, traits and
  impossible marks. The page says so beside that box.
- Restoring a backup replaces the whole board. Its question first names everyone who's declined now
  and isn't in the backup, or isn't declined there, and says that their refusals will be forgotten.
  That includes someone whose name alone fits several of the backup's cards, unless they're all
  declined. It leaves out the sample's made-up people.
- If a saved board can't be read, a notice offers its exact text for download. The notice stays
  through changes and reloads, on any board, until that text is discarded and that's confirmed. Each
  such text has a notice of its own.
- An import guesses what each column holds, and shows its guesses first, with a few example cells,
  each in quotes.
- A heading such as Status or Notes is guessed as that column before any category of the same name.
- If the board changes while the page is asking a question, as it can in another tab, a yes does
  nothing and says so. A form won't save over a card that has changed since it opened.
- A trait that's chosen in the Board's filter, a form or a pair's details stays chosen while the board
  has it, even if it's renamed. If it's removed or merged away, or Undo or a replaced board takes it, it
  leaves the filter, the form names it as dropped, and the details close. That can happen even if the
  new board has a trait of the same name. A new name that was being typed for it in Setup is refused.
- The list of suggestions stays steady while its people are moved to Invited, by any control or in
  another tab. Any other change, a skip, a pin, Undo or a reload works it out afresh, and on a large
  board that may give other people.
- Cards are in order of how much they matter to the coverage, and can't be arranged by hand.
- Merging says that two traits are the same thing, so what was impossible for either stays so.
- An import reads a trait's earlier names, and all those of traits merged into it, as that trait,
  within its category. It reads a category's earlier names as that category, also when guessing
  columns. Names that differ only in case, or in the spaces around them, are the same.
- A current name wins. Adding or renaming something to an earlier name hands that name over, with no
  merge. Removing a trait or a category forgets its names.
- Only Setup shows earlier names. They're saved, backed up and undone with the board.
- A board has up to 80 traits, and an import up to 2,000 rows. At both limits a change took about
  0.7 s in Chromium, and with 300 people and 25 traits, about 0.05 s. At both limits it took about
  1 s with up to three answers in each category, and 3 s with nearly everyone ticking everything. Pins
  add little to that, even with everyone pinned.

## The code

site/src/rules has the rules, with no vars or views. A board only changes through the methods in
board.stet, whose claims cover any that are added later. state.stet saves the board and keeps its
history, and views/ has the screens and dialogs. Tests are beside what they test. A trait's id can pass
to another trait when the board is replaced, so a view that holds a chosen one keeps it in a `Choices`.

Reading a saved board runs `Catalog.settle`, `has_separator` and `lasting_pins`, so an edit to any of
them needs `stet accept`.

The page uses Stet's look, data_table, sortable, undo, uploads, icons, avatar, dialog, toasts, tabs,
menus, tooltips, shortcuts, relative_time and MultiSelect. The map is a plain table and not a
data_table, since it's a staircase with grouped headings on two sides, and has no rows to sort or
filter. The form has plain checkboxes and not a MultiSelect, since a category's few traits are to be
seen and ticked, and not searched for. Nothing here calls for panes, zooming, a tree, code or a diff.
