# Reviews

## 2027-01-08, at dd92d7e

I found two small bugs, both on a phone's screen. I found no wrong reading or result, no lost turn and no leak of a role.

### Bugs

**1. The bell's toast covers "Take my turn".**

- Input: at stop 1, Bo and Cy have played, and Ann is at the top of her page on a screen of 390 by 800. Bo rings the bell. Ann taps "Go to your turn", a reading, and then the middle of "Take my turn".
- Right answer: her turn is taken. TICKET.md's case 5 says that "Take my turn" comes into sight, and the bell is when she most needs it.
- What happened: "Ding! The bus is waiting for you." lay over 30 of the button's 44 pixels, including its middle and half of its label. The tap did nothing, and no turn was saved. The toast goes when it's closed, or after 10 of her 45 seconds. It's the same at 360 by 640 and 430 by 900, and for "Cast my vote" after "Go to your vote".

**2. An old failure notice hides "Go to your turn", and stays at later stops.**

- Input: on a screen of 390 by 800, Ann loses her connection and presses "Take my turn". The others ring the bell and go on without her. Her connection comes back, and her page shows the next stop.
- Right answer: she sees "Go to your turn". NOTES.md says that it stays at the foot of the screen while the bus waits for her and the form is out of sight.
- What happened: "The server can't be reached. Please try again." covered the whole button, and was still there 80 seconds after she was back online. Nothing in sight said that it was her turn, and a tap there did nothing. She has to dismiss the notice or scroll. "The bus isn't at that stop now." and "The form was busy…" cover it in the same way.

### Known gaps, for the owner to decide

README.md or NOTES.md names each of these. I tried them, and they could hurt a player.

- **A smuggler can lose their slide without being told.** They choose it face up, hide the ticket, and reload, or visit the first screen and come back. The face-down form takes their turn, and the fruit rolls by lot. It went another way in 9 of 14 tries. This bears on the open question in NOTES.md.
- **One player can pass for another.** "Aոո", with two Armenian letters, was accepted beside "Ann". The two look the same on the bus, in the logbook and in the standings, as do "Ian" and "lan". The full-width "ＹＯＵ" was accepted too.
- **The invitation word can be guessed at full speed.** 10,000 wrong words were answered in under five seconds on one machine, and the right one then worked. A phrase that's easy to guess is no protection.

### What I tried

All of it was on the built server, with Chromium for the page.

- 48 random rides, with 1 to 10 people, regulars and each mix of house rules. Everyone played at once, sent each turn twice and raced for seats, and the server was killed now and then. Readings, slides, covers, the regulars' announcements, wins and standings all matched a separate calculation.
- Face-down turns while offline, on a stale screen, after a refusal, and across a restart during the bell. Reloading, Back, signing out and a rematch never left a ticket face up or a cover in sight.
- Screens from 320 to 1,280 wide, a full bus with long names, being taken off and boarding again, and 36 odd names.
- A stranger's calls on a real code and a made-up one, 200 tries at a code from eight callers at once, odd chat text, and a whole day's quota of rides and messages.

I didn't try timing attacks, another browser, backups, or filling a server.

### What's called proved

In a scratch copy I made five mistakes at once, and all 124 claims were still proved. The committed code has none of them, and README.md now says that these parts are only tested.

- A chat is sent every bus's messages.
- A smuggling regular is handed the fruit's real seat as their cover.
- The fruit never rolls toward the back, except from row 1.
- Only short messages count toward the daily limit.
- The notebook ignores how far the fruit can slide.
