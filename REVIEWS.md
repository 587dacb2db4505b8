# Reviews

## 2027-01-08, at dd92d7e

I found two small bugs, both on a phone's screen. I found no wrong reading or result, no lost turn and no leak of a role.

### Bugs

**1. The bell's toast covers "Take my turn".**

- Input: at stop 1, Bo and Cy have played, and Ann is at the top of her page on a screen of 390 by 800. Bo rings the bell. Ann taps "Go to your turn", a reading, and then the middle of "Take my turn".
- Right answer: her turn is taken. TICKET.md's case 5 says that "Take my turn" comes into sight, and the bell is when she most needs it.
- What happened: "Ding! The bus is waiting for you." lay over 30 of the button's 44 pixels, including its middle and half of its label. The tap did nothing, and no turn was saved. The toast goes when it's closed, or after 10 of her 45 seconds. It's the same at 360 by 640 and 430 by 900, and for "Cast my vote" after "Go to your vote".

**2. An old failure notice hides "Go to your turn", and stays at later stops.**

- Input: on a screen of 390 by 800, Ann loses her connection and presses "Take my turn". The others ring the bell and go on without her. Her connection comes back, and her page shows the next stop.
- Right answer: she sees "Go to your turn". NOTES.md says that it stays at the foot of the screen while the bus waits for her and the form is out of sight.
- What happened: "The server can't be reached. Please try again." covered the whole button, and was still there 80 seconds after she was back online. Nothing in sight said that it was her turn, and a tap there did nothing. She has to dismiss the notice or scroll. "The bus isn't at that stop now." and "The form was busy…" cover it in the same way.

### Known gaps, for the owner to decide

README.md or NOTES.md names each of these. I tried them, and they could hurt a player.

- **A smuggler can lose their slide without being told.** They choose it face up, hide the ticket, and reload, or visit the first screen and come back. The face-down form takes their turn, and the fruit rolls by lot. It went another way in 9 of 14 tries. This bears on the open question in NOTES.md.
- **One player can pass for another.** "Aոո", with two Armenian letters, was accepted beside "Ann". The two look the same on the bus, in the logbook and in the standings, as do "Ian" and "lan". The full-width "ＹＯＵ" was accepted too.
- **The invitation word can be guessed at full speed.** 10,000 wrong words were answered in under five seconds on one machine, and the right one then worked. A phrase that's easy to guess is no protection.

### What I tried

All of it was on the built server, with Chromium for the page.

- 48 random rides, with 1 to 10 people, regulars and each mix of house rules. Everyone played at once, sent each turn twice and raced for seats, and the server was killed now and then. Readings, slides, covers, the regulars' announcements, wins and standings all matched a separate calculation.
- Face-down turns while offline, on a stale screen, after a refusal, and across a restart during the bell. Reloading, Back, signing out and a rematch never left a ticket face up or a cover in sight.
- Screens from 320 to 1,280 wide, a full bus with long names, being taken off and boarding again, and 36 odd names.
- A stranger's calls on a real code and a made-up one, 200 tries at a code from eight callers at once, odd chat text, and a whole day's quota of rides and messages.

I didn't try timing attacks, another browser, backups, or filling a server.

### What's called proved

In a scratch copy I made five mistakes at once, and all 124 claims were still proved. The committed code has none of them, and README.md now says that these parts are only tested.

- A chat is sent every bus's messages.
- A smuggling regular is handed the fruit's real seat as their cover.
- The fruit never rolls toward the back, except from row 1.
- Only short messages count toward the daily limit.
- The notebook ignores how far the fruit can slide.

## 2027-01-08, again, at cc97fde

I looked where the review above didn't, and found one small bug. I found no wrong result and no lost data. The code hasn't changed since that review, so its bugs and gaps stand.

### Bugs

**1. With high-contrast colors, the notebook lights no seats.**

- Input: Ann, an innocent, peeks at stop 1 in a browser that forces its colors, as a Windows contrast theme does. I used Chromium's emulation of `forced-colors: active`.
- Right answer: she can see which seats fit. README.md says that the notebook lights them.
- What happened: it said "10 green seats fit your nose and those you believe.", and those seats had just the same fill, border and text as the rest. Nothing else in sight says which they are. A chosen seat and a chosen reading did still show.

### Known gaps, for the owner to decide

- **16 accounts can fill a small server, where README.md says a little over 100.** With `STET_MEMORY=256M`, seven accounts each switched a house rule on and off, up to 100,000 times. No daily quota counts that, and it took about 23 MB and 12 seconds an account, against README.md's 1.5 MB a day. Nine more accounts then sent long messages, within their quota. On someone else's bus, a turn was refused with "This site has no room to save that.", and so was hosting. Two minutes later the turn went through, but hosting was still refused. It worked after a restart. Nothing saved was seen to be lost. JOIN_WORD keeps strangers from doing this.
- **One person's lie makes a smuggling regular stand out at the vote.** Ann and Bo ride with four regulars and no house rules, and Ann announces one false reading, at stop 3. Once she has voted, and before Bo does, the logbook shows that just one regular "blames" anybody. That was so in all 72 rides where a regular had the fruit, and it was always the smuggler. The innocent regulars named nobody, though NOTES.md says that they "name someone whom they left out". The harm is small, since when both people told the truth, all three innocent regulars named the smuggler anyway, in 109 rides of 113. README.md leaves a regular's vote out of what's proved secret.

### What I tried

All of it was on the built server, with Chromium for the page.

- Upgrading from 4463742 and from 0ea777b, each with 28 rides left at every stage, some with the bell rung. Everything was kept, and every ride could be finished. Going back to 0ea777b was refused, with the data unharmed.
- A journal that was cut short, emptied, removed or had one bit changed, a missing folder with DATA_THERE, and a second server on the same folder. Each was refused with a reason. A folder reached through a link worked. When the journal couldn't grow, saves were refused, and the last one that was answered outlasted a restart.
- A session that ended with the smuggler's ticket face up, and then signing in there as them and as someone else. Also Back from another site, and being left behind with a hidden slide and cover. Nobody else was shown a secret, and neither choice was in the browser's local or session storage.
- Changing a password, chat on a slow connection and past 200 messages, nine tabs at once, double taps, a turn by keyboard, and joining and playing over plain HTTP by a host name.
- Hebrew and Arabic names, dark colors, and a phone on its side.
- Timing the first vote in 440 rides, to tell the other person's role. On the same machine the medians differed by under 0.2 ms, which was less than the spread.

I couldn't try backups, since `stet deploy docker`, which writes out/backup, needs a tool that this machine lacks. I had no browser but Chromium. As the issue asked, I didn't check what README.md calls proved.
