# Notes

## Rules that must always hold

### Who may see and do what

- A visitor can read the rules, make an account and sign in. While an invitation word is set, nobody makes an account without it. Signing in never needs it, and the server never sends it to anyone.
- Anyone who is signed in can host a ride, or board one that hasn't left if they have its code. Only the people on a bus can see it or act on it.
- Only the host seats people, takes someone else off, adds regulars, sets the house rules, cancels the ride or starts it, and only before it leaves. The host never changes, plays too, and knows no more than anyone else.
- Nobody changes their name, or edits or takes back a message.
- No account saves more than 5,000 changes in a day, by UTC, of all kinds together. At that limit it can sign in, sign out and look, but can't even take a turn or vote. Nobody else's limit is affected.

### Secrets, until the search

- Only the smuggler is shown where the fruit is, and nobody is shown what someone else really smelled. The accomplice is told nothing about its seat but their own readings and the covers.
- Nobody but the smuggler and the accomplice is told who either of them is, what the cover is, or whether there is one. The smuggler's turn looks like anyone else's.
- A screen whose ticket is face down shows nothing of its owner's role. Anyone can take their turn there, on a form that looks and acts the same for every role, and the turn counts just as it would face up.
- A smuggling regular's public play and its covers never draw on where the fruit is or has been, and nor does the lot that settles a tie. Every regular's vote names another passenger, whatever their role and whoever has lied.

### The game

- No two people ever have the same seat, and nobody gets on or off once the bus has left. A person never becomes a regular.
- A ride has one smuggler. It has an accomplice just when that house rule is on, and then leaves with at least five passengers, counting regulars. They're two different passengers, and never change. Everyone aboard, person or regular, is equally likely to be the smuggler, and each of the rest to be the accomplice.
- A true reading is four minus the row and column steps to the fruit, and never below zero. It comes from the seat that its passenger was in, which their turn records.
- Everyone, person or regular, has one turn at each stop and one vote, and may announce any reading from 0 to 4. Nobody announces, moves or votes for another person, and nobody takes back a turn, a last whiff or a vote.
- The fruit slides exactly one seat at each stop, and its past is never rewritten. Only the smuggler slides it.
- Only the smuggler names a cover, in a turn, on a ride with an accomplice. It's for the next stop, or from stop 4 for the Depot. It never changes, and the accomplice isn't shown it until the bus gets there.
- With "one last whiff" on, each passenger may tell theirs once, as any reading from 0 to 4, between the vote's opening and their own vote. Nobody waits for it, and it counts for nothing with the bell.
- Nobody is marked silent or loses their vote until a bell, rung at that stop or that vote, has given them 45 seconds. At the vote it's five minutes, if no more than half of the people had voted when it first rang. Regulars count neither as people nor as votes, and later votes and rings don't move the deadline.
- The vote comes after four stops, and the seat that's searched is one with the most votes. The smuggler and any accomplice win if it's bare, and everyone else wins if it isn't. A result never changes.
- No notice covers the button that leads to someone's turn or vote. Where that button leads, the readings, "Take my turn" and "Cast my vote" are in sight and under no notice.

## Other rules

### Accounts and limits

- A name has up to 16 characters. A new one can't be a regular's or "You", have two spaces in a row, or have both a Latin letter and a Cyrillic or Greek one, though an older account with such a name can sign in. The app sends no mail, and has no staff.
- The invitation word has to match exactly, apart from spaces at either end, which don't count toward its 12 characters either. Without the word, nobody is told whether a name is taken.
- One account can host 200 rides and send 1,000 messages in a day, by UTC, leaving out canceled rides and messages that a chat no longer keeps. It can try 60 codes in an hour, right or wrong, though a restart clears that count and joining a rematch isn't a try. Its 5,000 changes include new passwords and those that leave a ride as it was, but not refused calls or a page's own retries, and a restart doesn't clear them. One more is refused with "You've saved 5,000 changes today. Please try again later."

### Boarding

- A newcomer is put as far from the others as possible, until the host moves them. Someone whom the host takes off can board again with the code.
- Both house rules are off at first. With the accomplice on and under five aboard, starting is refused with "An accomplice needs at least 5 passengers."
- Each bus has a chat, which keeps its latest 200 messages, of up to 280 characters each.

### Playing

- The durian starts under the smuggler's seat or one next to it, by lot. It slides forward, back, left or right, whether or not someone sits there, and the aisle isn't a step. It slides at the fourth stop too, after the last readings. If the smuggler misses their turn or takes it with no slide, it rolls by lot, and their ticket then says where.
- Turns at a stop are taken in any order, and each is shown as soon as it's taken. You can move to any seat that nobody is in or has asked for at this stop, and get there as the bus leaves.
- A cover may be any seat, even the fruit's own. Stop 1 has none, and there's none after a turn that named none or was missed. The two partners' tickets show them each other, the cover for where the bus is now, and what they'd smell if the fruit were there. The smuggler's also shows one that they've just named.
- A last whiff that's told is shown to everyone at once, in the logbook and on the bus. It counts like any announcement, both in the notebook and when lies are marked. One that isn't told is shown as a dash.
- Anyone who has had their turn or voted can ring the bell, and once its time is up can go on without the rest. Those stay put and announce nothing, or lose their vote, and can play again at the next stop.
- Votes are a show of hands, so each is seen as it's cast, and the smuggler's counts too. A vote may also name a suspect, which doesn't affect who wins. If the vote is tied, one of the tied seats is drawn by lot.

### After the search

- Everyone on that bus is shown the smuggler, any accomplice, each cover and the fruit's whole trail, and each lie is marked.
- The first to press "Ride again" hosts a new ride, with the same regulars and house rules. The others are offered a place on it until it leaves.
- The first screen lists someone's latest 50 rides, and ranks the people on the finished ones by wins. An older ride still opens by its code. An accomplice's win counts under "Wins", but not "Got away". "Named" counts votes that named the smuggler, apart from the accomplice's own, and so does the verdict's "knew it all along".

### Regulars

- A regular knows only what a person in their seat would. They take their turns first, tell their last whiff as the vote opens, and vote just after the first person does.
- A smuggling regular announces the true readings of an imaginary fruit, which starts under any seat, by lot, and slides one seat at each stop. They vote for a seat where that story could end, siding with a popular one, and name a suspect by lot. So they may vote for the real fruit's seat, or name their own accomplice. With an accomplice, they always name the imaginary fruit's next seat as the cover, and vote for the Depot's.
- An accomplice regular announces the cover's smell, or the truth if there's no cover. They vote for the Depot's cover, or with none for a seat drawn by lot, and name an innocent, drawn by lot.
- An innocent regular tells the truth. They vote for a seat that fits their own nose and all but one of the others, or all but two if there's an accomplice, and name someone whom they left out. If no seat fits, they vote for one that fits their own nose, and name any other passenger, drawn by fair lot.

### The screen

- A ticket is face down each time the ride's page is opened, and only its owner's peek turns it over. Face down, the turn's form has the readings, the next seat and "Take my turn". No reading is chosen at first, and choosing one is enough. Face up, the smuggler also has to choose a slide. Choices are kept as the ticket is turned either way, until the turn is taken, the stop ends or the page is reloaded, and are never stored on the device. A slide or a cover that was chosen face up is then out of sight, but still counts.
- With the ticket face up, each seat that fits the notebook is marked with a star, in every theme and whoever sits there.
- While the bus waits for someone's turn or vote and its form is out of sight, a button stays at the foot of their screen, whatever its size. It brings the form to the foot of the screen.
- A ride's notices and refusals are shown at the top of the screen, over the header, with the bell's toast below them. If there are too many to fit above a form, the newest are shown. "The server can't be reached" goes by itself once the screen shows a later stop, the vote or the search. A refusal stays, and so does a notice that a turn's outcome is in doubt. The chat's errors are shown beside it, and stay.
