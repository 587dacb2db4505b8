# Who Brought the Durian

This is a secret-role game for 3 to 10 friends, each on their own screen, in one room or far apart. One of them has smuggled a durian, a fruit with a powerful smell, onto a bus with five rows of four seats. At each of four stops, everyone privately smells how near it is, announces any reading they like and may change seats, while the smuggler slides the fruit one seat along. Then they vote on one seat to search, and the smuggler wins if it's bare.

A host shares a code, seats their friends, and can fill spare places with regulars, whom the app plays. There's a chat, a private notebook that marks the seats which fit the people you believe, and a bell for going on without someone who has wandered off.

The host can add two house rules, which are best together. "One last whiff" gives everyone a fifth reading at the Depot, where the vote is held, and they may tell it to the others. "An accomplice" gives the smuggler a secret partner, and lets the smuggler name a cover, which is a seat where they can both pretend that the fruit is. NOTES.md has the exact rules.

## Your first ride

You need Stet, and Node 22.15 or later. Run this in the project's folder, and open http://127.0.0.1:8081. It needs no settings, and saves its games in data/.

    stet run --watch

1. Enter the name `Ann` and the password `a-password`, and press **Get a bus pass**.
2. Press **Host a ride**, and then **Add a regular** twice. You're in seat 1A, Auntie Mei is in 5D and Uncle Raj is in 1D.
3. Press **Start the ride**, and then **Take a peek**. Your ticket shows your role and what you smell, which are different each time. The smell is 4 over the fruit, and 1 less for each row or column away. So if you smell 2, it's under 1C, 2B or 3A, and those seats get a star.
4. Press **Hide**, choose any reading, and press **Take my turn**. The regulars have already played, so the bus moves on. Do that at all four stops. If you're the smuggler, you can choose a slide while your ticket is face up, and otherwise the fruit rolls by lot.
5. Choose a seat to search, and press **Cast my vote**. You're shown who won, who had the fruit, where it went and who lied.

To play with friends, put it online as below, and send them the link from **Copy link** before you start.

## What's proved

The proofs are about the server and the notebook's arithmetic. They trust Stet's store, sign-in and random numbers, and say nothing about a call that stops on an internal error, or about data that another release saved.

- **A bus is private.** Its screen, chat and countdown are refused to anyone who isn't on it, and they can't change it except by boarding. Only its host can seat people, set the house rules, start it or cancel it.
- **Nobody can play out of turn.** Nobody plays twice, plays for another person, or takes back a turn, a last whiff or a vote. Nobody is marked silent or loses their vote until the bell's time is up. No two passengers are given the same seat, and nobody gets on or off once the bus has left.
- **Anyone can lie.** Within the daily limit, a turn, a last whiff or a vote is accepted just when the rules allow it, whatever it announces, and its public part is saved as it was sent. A reading and a seat are enough for a turn, in any role.
- **The smell is true.** Each reading that a passenger is sent comes from where they and the fruit were at that stop. The fruit moves exactly one seat for each of the smuggler's turns, even a missed one, and its past is never rewritten.
- **The result is fair.** The smuggler, the accomplice and the winner among tied seats are each drawn by a fair lot. The seat that's searched has as many votes as any other, and each ride's screen is sent the right win or loss.
- **The secret is kept until the search.** The ride's screen, the list of rides, the standings, the chat and the bell tell an innocent passenger nothing about the roles, the fruit or the covers but their own readings, and tell a stranger nothing. The accomplice is also told just who the smuggler is, and the present cover. The smuggler's turn changes the public record just as anyone else's would. This leaves out timing, what players say or work out, and a regular's own play.
- **Joining takes the invitation word,** whenever the server has one.
- **The notebook's arithmetic never rules out the fruit's seat,** if it's given only true readings.

The rest of the claims are in the code. src/state_rules.stet has those about every saved change, and src/secrecy.stet those about the secret.

## What's only tested

Two rules are checked on every call, and aren't proved. An account can't save more than 5,000 changes in a day, and a ride whose saved turns and slides don't add up can't be played on.

Everything else rests on tests, and that includes these parts.

- The whole page is only tested, and in no browser but Chromium. That covers what it sends and shows, that a face-down turn looks the same for every role, which seats the notebook marks, and that no notice covers a turn on phones from 360 by 640 to 430 by 900.
- The tests check where the fruit starts, that it can roll to any seat beside it, and that the slide and the cover which the smuggler sent are the ones that are used.
- They check what the regulars choose, that a regular knows no more than a person would, and that a smuggling one's public play doesn't depend on where the fruit is.
- They check that a screen has the others' turns and votes as they were saved, that a chat has only its own bus's messages, and that the list and the standings count just someone's own rides, correctly.
- They check who may go on after the bell, which names are refused, the limit on tries at a code, that the daily counts miss no message and start again at midnight, and that the other valid calls are accepted.
- They check that the invitation word is read from JOIN_WORD, and is never sent, logged or saved.
- They play through races, lost replies and restarts, and the scripts in test/ play a full bus and use up an account's day on the built server.

These two commands check the proofs and run the tests, which need Chromium and Python 3.

    stet prove
    stet test --scripts

## The code

- src/ is the server. Start at ride.stet, which is all that's public about a game, and durian.stet, which is its secret. access.stet says who may see and do what, and invitation.stet who may join.
- share/ has the seats, the smell and the deduction, which both sides use.
- site/ is the page, and a game's screen starts in site/src/ride_screen.stet.

AGENTS.md says how to work on it. The page uses Stet's look, data tables, tabs, menus, dialogs, notices, toasts, avatars and icons. It leaves extra/sortable, since that reorders a list, while seating swaps two places on a fixed grid that's at least half empty.

## Putting it online

Stet's pages are experimental, and `stet doc KNOWN.pages` lists their known bugs.

**Set JOIN_WORD before you go online.** Without it, anyone who can reach the server can make accounts, and finished rides are never removed. An account that uses all of its daily limits adds about 3.5 MB in a day, so about 50 of them can fill a server that has 256 MB, and then nobody can play.

Of that 3.5 MB, which was measured on the built server, about 2 MB is rides and chat, which stay. The rest is the store's record of each call, which goes after 24 hours. The store remembers up to 10,000 calls for each account, including canceled ones, so the worst case is about 5 MB.

An account is just a name and a password, so a lost password can't be reset. One player can also pass for another with a look-alike name, such as "lan" for "Ian", or "Coco" spelled wholly in Cyrillic.

For a hosting service, run `stet release --verify --target x86_64-linux-gnu` and then `stet deploy docker`, which adds a Dockerfile and out/backup. Ship everything in out/, and give it these settings.

- JOIN_WORD is the invitation word that a new account needs, which you tell your friends. It has to have at least 12 characters, or the server won't start. Choose one that can't be guessed, since wrong tries aren't limited. Changing it doesn't affect anyone who has already joined.
- HOST=0.0.0.0 serves other machines, and PORT is 8080 by default. HOSTS lists the names that people call it by, separated by commas. The server refuses any other, apart from an address or a local name such as localhost.
- STET_BEHIND_PROXY=https says that a proxy in front of it handles TLS. With no proxy, as on a local network, set it to `none`. Passwords and cookies then travel unencrypted.
- DATA is the folder that it saves in, which has to be on a disk that lasts. After the first start, set DATA_THERE=1, so that it won't start empty if that disk is missing. Back it up with `out/backup --from FOLDER --to NEW_FOLDER`, and never with cp.

Back up before upgrading, since an earlier release may not be able to read what a later one saves. `stet doc DEPLOY BACKUPS` has the rest.
