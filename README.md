# Who Brought the Durian

A secret-role game for 3 to 10 passengers, each on their own screen. One of them has smuggled a durian onto the bus. At each of four stops, everyone privately smells how near it is, announces any reading they like and may change seats, while the smuggler slides the fruit one seat along. Then they vote on one seat to search, and the smuggler wins if it's bare.

A host shares a code and seats their friends, and can fill spare places with regulars, whom the app plays. There's a chat, a private notebook that lights the seats which fit the people you believe, and a bell for going on without someone who has wandered off. After the search, the fruit's trail and every lie are shown. NOTES.md has the exact rules.

    stet run --watch    # serves it at http://127.0.0.1:8081, and needs Node 22.15 or later
    stet prove
    stet test --scripts # needs Chromium and Python 3

It needs no settings. To try it alone, make an account, host a ride and add two regulars. An account is just a name and a password, so a lost password can't be reset.

## What's proved

These hold for every mutation (`State.rules` in src/state.stet):

- No two passengers are ever given the same seat.
- Before the bus leaves, only its host can move or remove someone else, start it or cancel it. After that, nobody gets on or off.
- Nobody plays twice, takes back a turn or a vote, or plays for another person, except to mark them silent once the bell's deadline has passed. This doesn't cover the regulars.
- The vote comes after four stops. The seat that's searched has as many votes as any other, and never changes.
- The smuggler is on the bus and never changes. Each slide is of exactly one seat, and earlier ones are never rewritten.
- Nobody sets another person's name, or sends a message in it.

So do these:

- Until the search, the query behind a ride's screen tells an innocent passenger nothing about the fruit or the smuggler but their own readings, and tells a stranger nothing about them at all (src/secrecy.stet). This doesn't cover timing, or what players and regulars choose to announce, and it's only tested that a turn copies no secret into the public part of a ride. The compiler also checks that only five listed functions can look at a saved durian.
- A true reading is four minus the row and column steps to the fruit, and never below zero. Which seats you and the fruit were in at that stop is only tested.
- The function that decides a game gives it to the smuggler just when the searched seat is bare, and otherwise to everyone else.
- The public half of a turn is never refused for the reading that it announces, if you stay put.
- Given only true readings, the notebook's arithmetic never rules out the fruit's seat. Collecting those readings is only tested.

That the fruit slides once for each of the smuggler's turns isn't proved, but is checked on every save.

## What's only tested

Everything else, including the whole page, the regulars, the bell's timing, the standings, that strangers are refused, and that the other routes don't give away a slide. Scenes cover stale screens, races, lost replies and restarts, and test/full_bus.py plays ten people through the built server.

## The code

- src/ is the server. Start at ride.stet, which is all that's public about a game, and durian.stet, which is its secret. access.stet says who may see and do what.
- share/ has the seats, the smell and the deduction, which both sides use.
- site/ is the page, and a game's screen starts in site/src/ride_screen.stet.

The page uses Stet's look, data tables, tabs, menus, dialogs, toasts, avatars and icons. It leaves extra/sortable, since that reorders a list, while seating swaps two places on a fixed grid that's at least half empty.

## Putting it online

Stet's pages are experimental, and `stet doc KNOWN.pages` lists their known bugs. Anyone who can reach the server can make an account and host any number of rides.

For a hosting service, run `stet release --verify --target x86_64-linux-gnu` and then `stet deploy docker`, which adds a Dockerfile and out/backup. Ship everything in out/, and give it these settings. `stet doc DEPLOY BACKUPS` has the rest. After changing a saved type, run `stet accept`.

- HOST=0.0.0.0 serves other machines, and PORT is 8080 by default. HOSTS lists the names that people call it by, separated by commas. The server refuses any other, apart from an address or a local name such as localhost.
- STET_BEHIND_PROXY=https says that a proxy in front of it handles TLS. With no proxy, as on a local network, set it to `none`. Passwords and cookies then travel unencrypted.
- DATA is the folder that it saves in, which has to be on a disk that lasts. After the first start, set DATA_THERE=1, so that it won't start empty if that disk is missing. Back it up with `out/backup --from FOLDER --to NEW_FOLDER`, and never with cp.
