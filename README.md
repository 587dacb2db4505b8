# Who Brought the Durian

A secret-role game for 3 to 10 passengers, each on their own screen. One of them has smuggled a durian onto the bus. At each of four stops, everyone privately smells how near it is, announces any reading they like and may change seats, while the smuggler slides the fruit one seat along. Then they vote on one seat to search, and the smuggler wins if it's bare.

A host shares a code and seats their friends, and can fill spare places with regulars, whom the app plays. There's a chat, a private notebook that marks the seats which fit the people you believe, and a bell for going on without someone who has wandered off. A turn can be taken with the ticket face down, on a form that's the same for every role, and if the smuggler hasn't chosen a slide, the fruit rolls by lot. After the search, the fruit's trail and every lie are shown. NOTES.md has the exact rules.

There are two house rules, which are best together. "One last whiff" gives everyone a fifth reading before the vote, which they may tell the others. "An accomplice", for five or more, gives the smuggler a secret partner, and lets the smuggler name a cover: a seat where they can both pretend that the fruit is.

    stet run --watch    # serves it at http://127.0.0.1:8081, and needs Node 22.15 or later
    stet prove
    stet test --scripts # needs Chromium and Python 3

It needs no settings on your own machine. To try it alone, make an account, host a ride and add two regulars. An account is just a name and a password, so a lost password can't be reset. A new name can't mix Latin letters with Cyrillic or Greek ones, but other look-alikes remain possible, such as "Ian" and "lan", or "Coco" spelled wholly in Cyrillic.

## What's proved

Every proof trusts Stet's store, sign-in and random numbers, and says nothing of a call that panics, meaning that it stops on an internal error. Apart from the notebook's arithmetic, the proofs are about the server. What the page sends and shows is only tested, including that the face-down form sends what was chosen and looks the same for every role.

### For every change that's saved

`State.rules` in src/state_rules.stet is proved for each change, and is also checked at each save. It doesn't vouch for rows that another release saved.

- A ride's host is whoever opened it, and stays on it. While it's boarding, only they can move anyone, take someone else off, add a regular, set the house rules, start it or cancel it. Once it has left, nobody can change a house rule or cancel it.
- A person boards only by their own call and under their own name, and nobody is aboard twice. A bus leaves with 3 to 10 passengers, or at least 5 with an accomplice, and then nobody gets on or off.
- Someone who isn't on a bus can't change it or its chat, except by boarding.
- No two passengers are ever given the same seat.
- A passenger never becomes a regular, or stops being one.
- Nobody, even a regular, plays twice at a stop, or takes back a turn or a vote. Nobody plays for another person, except to mark them silent once the bell's deadline has passed.
- Whenever a regular votes, they name another passenger as their suspect, whatever their role and whatever has been announced.
- A last whiff is told only by that house rule, while the vote is open and before its owner's vote, and never changes. Nobody tells another person's.
- A turn records the seat that its passenger was in. Once the bus has left, nobody changes seats but by a turn.
- Only someone who has played can ring the bell. Its deadline is 45 seconds later by the server's clock, or five minutes at a vote where no more than half of the people have voted, leaving out regulars. It can't be moved, and ends with that stop or the vote.
- The vote comes after four stops, and ends without someone's vote only once a deadline has passed. The seat that's searched has as many votes as any other, and never changes.
- The smuggler is on the bus and never changes. The fruit slides exactly one seat for each of their turns, silent or not, and at no other time. Its past is never rewritten.
- An accomplice is dealt just when that house rule is on. They're on the bus, aren't the smuggler, and never change.
- A cover is added only on a ride with an accomplice, together with the slide to the stop that it's for, and never changes. If the smuggler is a person, only their own call can add one.
- Nobody sets another person's name, or sends a message from their account. A name never changes, and a message stays as it was sent until 200 more have come or its ride is canceled.
- No account has more than 200 saved rides that it hosted on one day. Nor does it have more than 1,000 saved messages from one day, by the server's count. That this count misses none is only tested.
- Each change adds one to its caller's count for the day, even if it edits nothing, and touches nobody else's count. This leaves out joining, signing in and signing out. That the count starts again at midnight, and no sooner, is only tested, and its limit is checked on every call, as below.

### Secrecy

A ride's secret, which the code calls its durian, is who the smuggler and the accomplice are, the fruit's trail and the covers. The proofs in src/secrecy.stet compare the same call under any two secrets. Until the search:

- A ride's screen, the list of rides, the standings, the chat and the bell tell an innocent passenger nothing about the fruit, the smuggler, the accomplice or the covers but their own readings, and tell a stranger nothing about them at all. That includes their refusals.
- They tell the accomplice nothing but their own readings, who the two of them are, and the cover for where the bus is now.
- The smuggler's turn changes the public record (the rides, chat and names) just as an innocent's would, whatever slide or cover they choose, or if they choose none. What the deal, a vote or going on after the bell puts in that record doesn't depend on the secret either.
- Whether one of those four calls is refused, and why, doesn't depend on the secret, except for a turn in which the smuggler sends a slide or a cover.

The compiler checks that no other call, such as telling a last whiff, can look at a saved secret, and that these do so only through five listed functions.

These proofs don't cover timing, what players choose to say, or what they can work out from the rules.

They also leave out a regular's own turn, last whiff or vote, which may depend on their role, as a person's does. It's proved that a regular plays as the smuggler just when they are the smuggler. That regulars know no more than a person in their seat would, and that a smuggling one's public play never draws on where the fruit is, is only tested.

### Joining

- While an invitation word is set, no account is made without it. It has to match exactly, apart from spaces at either end. With none set, nobody is refused over the word. Reading the word from JOIN_WORD is only tested.
- The compiler checks that only src/invitation.stet can read the word's text. That it's never sent, logged or saved is only tested.

### The game

- The smuggler is drawn by one random number from everyone aboard, person or regular, each with the same chance. Any accomplice is drawn in the same way from all of the others.
- A turn is accepted just when it's that passenger's, their seat is their own or free, any slide is the smuggler's and of one seat, and any cover is from a smuggler who has an accomplice. So nobody is refused for what they announce, and a reading and a seat are enough, whatever their role.
- A person's turn is saved with the reading and the seat that they sent. The server isn't told which way up their ticket is.
- The code that moves the fruit follows the slide that it's given, or with none draws a seat beside the fruit by a fair lot. That it's given the smuggler's own choice, and that no seat beside the fruit is left out of the lot, is only tested.
- A last whiff is accepted just when that house rule is on, the vote is open, and that passenger has neither told one nor voted. It's saved as it was sent, and changes nothing else about the ride.
- A vote is accepted just when the vote is open, it's that passenger's first, and any suspect is someone else on the bus. It's saved as it was sent, and brings on the search just when nobody is left to vote.
- Whether the last vote or the bell brings on the search, the seat is drawn by one random number from those with the most votes, each with the same chance, wherever the fruit is.
- A request for a ride's screen, chat or countdown is answered for everyone on that bus, and refused to anyone else. That the screen has the others' turns and votes as they were saved, and that the chat has only that bus's messages, is only tested.
- "Ride again" only puts someone on a bus whose host was on the finished ride.
- The regulars play as part of a person's action, such as the last turn at a stop, and their play never gets that action refused.
- A true reading is four minus the row and column steps to the fruit, and never below zero. A passenger's screen is sent one for each stop so far, from where they and the fruit were at that stop, and a fifth only by the house rule.
- The smuggler's and the accomplice's screens are sent who they both are, and the saved cover for where the bus is. That the cover which the smuggler sent is the one that's saved is only tested.
- A ride's screen is sent a win for the smuggler and the accomplice just when the searched seat is bare, and otherwise for everyone else. That the list of rides and the standings agree is only tested.
- Given only true readings, the notebook's arithmetic never rules out the fruit's seat. Collecting those readings, and ruling out the seats that don't fit, is only tested.

## What's only checked at run time

Every change is checked against its caller's 5,000 for the day, and is refused if it would be one more.

If another release had saved a ride whose turns and slides don't add up, every change that left it so would be refused.

## What's only tested

Everything else, including the whole page, where the fruit starts, what the regulars choose and that their lots for a suspect are fair, who may drive on, the standings' sums, that the list and the standings have only someone's own rides, which names are refused, the limit on tries at a code, and that valid calls other than a turn, a last whiff or a vote are accepted and saved as sent.

- src/state.tests breaks each rule on purpose, since a rule that allows too much is proved too.
- src/secrecy.tests plays scenes in two worlds, with different smugglers, accomplices, slides or covers, and compares every byte that any route sends the others. Those buses have no regulars.
- src/face_down_page.tests has one passenger take the same face-down turn in each role, and compares the screen's words and the form's height at each step, including a refusal.
- src/driver.tests plays a smuggling regular along two drawn trails with the same luck, and compares her covers and all that she does in public.
- src/notices_page.tests draws mixes of bells, outages and late turns on touch screens of 360 by 640, 390 by 800 and 430 by 900, and checks that no notice is over a turn's or a vote's buttons. test/themes.py reads the notebook's marks from the pixels, in light, dark and forced colors. Both use only Chromium.
- Scenes of 180 rides each count who smuggles, who is the accomplice, and which of three tied seats is searched. Another counts whom innocent regulars name in 300 votes, when too many have lied.
- src/access.tests has one group of friends try every route on another's rides, and searches for a request that panics. It can't recognize a leak of the bell's bare number, so a scene has a stranger ask for that.
- Other scenes cover stale screens, races, lost replies and restarts, and test/full_bus.py plays ten people through the built server, with both house rules on. test/daily_changes.py uses up an account's day there, from eight callers at once.

## The code

- src/ is the server. Start at ride.stet, which is all that's public about a game, and durian.stet, which is its secret. access.stet says who may see and do what, and invitation.stet who may join.
- share/ has the seats, the smell and the deduction, which both sides use.
- site/ is the page, and a game's screen starts in site/src/ride_screen.stet.

The page uses Stet's look, data tables, tabs, menus, dialogs, notices, toasts, avatars and icons. It leaves extra/sortable, since that reorders a list, while seating swaps two places on a fixed grid that's at least half empty.

## Putting it online

Stet's pages are experimental, and `stet doc KNOWN.pages` lists their known bugs.

**Set JOIN_WORD before you go online.** Without it, anyone who can reach the server can make accounts, and finished rides are never removed. An account that uses all of its limits adds about 3.5 MB in a day, so about 50 of them can fill a server that has 256 MB, and then nobody can play.

An account can save 5,000 changes in a day, of all kinds together. The day runs from midnight to midnight by UTC, and a restart doesn't clear the count. A change counts even if it leaves a ride as it was, and so does a new password. Signing in or out, looking, a refused call and a page's own retry don't.

The 3.5 MB was measured on the built server with `STET_MEMORY=256M`. Each account hosted 200 full buses, sent 1,000 of the longest messages, and spent the rest of its 5,000 on a house rule, and the server was full after 48 of them. About 2 MB of that is rides and chat, which stay. The rest is the store's record of each call, which takes 1.4 MB for 5,000 and goes after 24 hours. A call that was canceled has such a record too, and an account can have 10,000 in all, so the worst case is about 5 MB.

For a hosting service, run `stet release --verify --target x86_64-linux-gnu` and then `stet deploy docker`, which adds a Dockerfile and out/backup. Ship everything in out/, and give it these settings. `stet doc DEPLOY BACKUPS` has the rest. After changing a saved type, run `stet accept`. Back up before upgrading, since a release from before the daily limit on changes can't read what this one saves.

- JOIN_WORD is the invitation word that a new account needs, which you tell your friends. It has to have at least 12 characters, or the server won't start. Choose one that can't be guessed, since wrong tries aren't limited. Changing it doesn't affect anyone who has already joined.
- HOST=0.0.0.0 serves other machines, and PORT is 8080 by default. HOSTS lists the names that people call it by, separated by commas. The server refuses any other, apart from an address or a local name such as localhost.
- STET_BEHIND_PROXY=https says that a proxy in front of it handles TLS. With no proxy, as on a local network, set it to `none`. Passwords and cookies then travel unencrypted.
- DATA is the folder that it saves in, which has to be on a disk that lasts. After the first start, set DATA_THERE=1, so that it won't start empty if that disk is missing. Back it up with `out/backup --from FOLDER --to NEW_FOLDER`, and never with cp.
