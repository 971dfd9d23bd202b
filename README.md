# Beta Coverage Board

A web page for a team with hundreds of beta volunteers and time to support a few. It works out which
pairs of traits, such as Linux + Neovim, have no active tester, and proposes the invitations that
fill the most of those gaps. It has no server and sends no email. The board is saved in the browser.

It's written in Stet, whose pages are experimental.

    stet run --watch                  # serves it at http://127.0.0.1:8080
    stet prove --thorough
    stet test --thorough --scripts
    stet release                      # writes the site to site/dist

## Using it

It opens on a sample of 240 made-up people. Import your own from a CSV file, or start from scratch.

- **Coverage** has a square for each pair, the people to invite next, and the testers who are hard
  to lose. Point at a person to light up their pairs. Choose a square to see who has it, or to mark
  it impossible.
- **Board** has a card for each person who's waiting, invited, active or gone quiet. Drag a card to
  another lane, or use its menu, which also records that someone has declined.
- **Gaps** and **People** are tables to search and sort. Those who declined are under People.
- **Setup** has the number of places, and your own categories and traits.

The last 100 changes can be undone, until the page is reloaded or another tab changes the board. The
⋮ menu imports, exports and backs up, and `?` lists the shortcuts.

## The rules, and what's proved

These are proved for every board, by claims in site/src/rules:

- **Only active testers confirm a pair.** A pair is a gap exactly when no active tester has both of
  its traits. Invited people have a count of their own.
- **An impossible pair is never a gap,** or the reason for a suggestion. No other pair of traits from
  two categories is missed.
- **Suggestions never exceed the free places,** which are the places less those who are active or
  invited. Nobody is suggested twice.
- **Nobody who has declined is suggested.** Everyone who's suggested is waiting.
- **Each suggestion fills an open gap,** which is one that nobody has been invited for. A place is
  only left empty if nobody who's waiting, and hasn't been skipped, would fill another.
- **Accepting suggestions can't overfill the board or invite someone who has declined,** even if
  they're out of date.
- **A tester's sole pairs are exactly those that no other active tester has.** If they move to another
  stage, every other pair that was tested still is.

These are only tested:

- **That the suggestions fill the most gaps.** The search is compared with trying every choice, on
  small boards. On a large one it may run out of its budget, and the page then says "That's the best
  choice found" in place of "No other choice fills more".
- Recognizing someone who's already on the board, so that an import or a second card doesn't bring
  back a person who declined.
- Everything that the page draws, and that its controls call the rules with the right values.
- The "would fill" counts, the best backup, CSV, backups, saving, undo, two tabs at once and fitting
  a phone.

## Where the brief was silent

- An invitation holds a place. Going quiet or declining frees one, and a quiet person isn't suggested.
- A move by hand records what has happened, so it may exceed the places. The page warns of that, and
  suggests nobody until there's room.
- Someone who declined can only be moved to Waiting, for when they volunteer again. Removing their
  card forgets that they declined. Skip only lasts until the page is reloaded.
- A person has at most one trait in each category. If their setup includes an impossible pair, their
  card is flagged, and their other pairs still count.
- Two entries are one person if their email addresses match, or if either has none and their names do.
- An import updates a known person's traits. It only moves them if they're waiting and the file says
  that they declined. A row with an unknown stage or a bad address is left out and reported.
- Cards are in order of how much they matter to the coverage, and can't be arranged by hand.
- A trait that's merged into another loses its own impossible marks.
- A board has up to 80 traits, and an import up to 2,000 rows. At both limits a change took about
  0.7 s in Chromium, and with 300 people and 25 traits, about 0.05 s.

## The code

site/src/rules has the rules, with no vars or views. state.stet saves the board and keeps its
history, and views/ has the screens and dialogs. Tests are beside what they test.

The page uses Stet's look, data_table, sortable, undo, uploads, icons, avatar, dialog, toasts, tabs,
menus, tooltips, shortcuts, relative_time and MultiSelect. The map is a plain table and not a
data_table, since it's a staircase with grouped headings on two sides, and has no rows to sort or
filter. Nothing here calls for panes, zooming, a tree, code or a diff.
