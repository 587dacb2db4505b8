# Notes

## Open questions about the spec

- **Is a lot right for a smuggler who plays face down and hasn't chosen a slide?** The ticket's cases have only innocents. The fruit has to slide, and a form that asked where, or refused the turn, would show a neighbor who has it. So it rolls one seat by lot, as it does when they miss a turn. To steer it or name a cover, they still have to choose that face up, and can then hide the ticket and play.

The owner has settled every other question, and the answers are among the rules below.

## Rules that must always hold

Who may see and do what:

- A visitor can read the rules, make an account and sign in.
- While an invitation word is set, nobody makes an account without it. Signing in never needs it, and the server never sends it to anyone.
- Anyone who is signed in can host a ride, or board one that hasn't left if they have its code.
- Only the people on a bus can see it or act on it.
- Only the host seats people, takes someone else off, adds regulars, sets the house rules, cancels the ride or starts it, and only before it leaves. The host never changes, plays too, and knows no more than anyone else.
- Until the search, only the smuggler is shown where the fruit is. The accomplice is told nothing about its seat but their own readings and the covers that the smuggler chose.
- Until the search, nobody but the smuggler and the accomplice is told who either of them is, what the cover is, or whether there is one.
- Until the search, nobody is shown what someone else really smelled.
- Until the search, a screen whose ticket is hidden shows nothing of its owner's role. The turn's form looks and acts the same for every role.
- Nobody changes their name, or edits or takes back a message.
- No account saves more than 5,000 changes in a day, by UTC, of all kinds together. It can then still sign in, sign out and look, and nobody else's limit is affected.

The game:

- A true reading is four minus the row and column steps to the fruit, and never below zero.
- A turn records the seat that its passenger was in, since their true reading comes from that.
- No two people ever have the same seat.
- Nobody gets on or off once the bus has left.
- A ride has one smuggler, who is on the bus and never changes. Every passenger, person or regular, is equally likely to be the one.
- A ride has an accomplice just when that house rule is on, and then leaves with at least five passengers, counting regulars. The accomplice is on the bus, isn't the smuggler and never changes. Every other passenger, person or regular, is equally likely to be the one.
- Everyone has one turn at each stop, and may announce any reading from 0 to 4. The smuggler's turn looks like anyone else's.
- Anyone whose turn it is can take it without turning their ticket over.
- No notice covers the button that leads to someone's turn or vote. Where that button leads, the readings, "Take my turn" and "Cast my vote" are in sight and under no notice.
- A turn counts the same with the ticket hidden or face up: one at each stop, with the reading and the seat that were chosen.
- The fruit slides exactly one seat at each stop, and its past is never rewritten.
- Only the smuggler slides the fruit or names a cover. A cover is named in a turn, on a ride with an accomplice, and is for the next stop, or from stop 4 for the Depot. It never changes, and the accomplice isn't shown it until the bus gets there.
- With "one last whiff" on, each passenger may tell theirs once, as any reading from 0 to 4, between the vote's opening and their own vote. Nobody waits for it, and it counts for nothing with the bell.
- Nobody announces, moves or votes for another person, and nobody takes back a turn, a last whiff or a vote.
- A person never becomes a regular, and a regular has no more turns or votes than a person.
- Nobody is marked silent or loses their vote until a bell, rung at that stop or that vote, has given them 45 seconds. At the vote it's five minutes, if no more than half of the people had voted when it first rang. Regulars count neither as people nor as votes, and later votes and rings don't move the deadline.
- Every regular's vote names another passenger, whatever their role and whoever has lied.
- A smuggling regular's public play and its covers never draw on where the fruit is or has been, and nor does the lot that settles a tie.
- The vote comes after four stops, and the seat that's searched is one with the most votes.
- The smuggler and any accomplice win if that seat is bare, and everyone else wins if it isn't. A result never changes.

## Other rules

- The bus has five rows of four seats, and carries 3 to 10 passengers.
- The durian starts under the smuggler's seat or one next to it, by lot, even with an accomplice.
- It has to slide one seat forward, back, left or right, whether or not someone sits there. The aisle isn't a step. If the smuggler's turn has no slide, it rolls to one of those seats by lot, and their ticket then says which.
- It slides at the fourth stop too, after the last readings. The host may switch on a house rule, "one last whiff", which gives everyone a fifth private reading before the vote.
- A last whiff that's told is shown to everyone at once, in the logbook and on the bus, and the notebook uses it like any announcement. One that isn't told is shown as a dash.
- The second house rule, "an accomplice", is off at first. With it on and under five aboard, starting is refused with "An accomplice needs at least 5 passengers."
- The smuggler and the accomplice are shown each other on their tickets, and the cover for where the bus is now, with what they'd smell themselves if the fruit were there. The smuggler is also reminded of one that they've just named.
- A cover may be any seat, even the fruit's own. Stop 1 has none, and there's none after a turn that named none or was missed.
- Turns at a stop are taken in any order, and each is shown as soon as it's taken.
- You can move to any seat that nobody is in or has asked for at this stop. You get there as the bus leaves.
- Votes are a show of hands: each is seen as it's cast. A vote may also name a suspect, which doesn't affect who wins.
- The smuggler votes too, and it counts. If the vote is tied, one of the tied seats is drawn by lot.
- Once the search is over, everyone on that bus is shown the smuggler, any accomplice, each cover and the fruit's whole trail. A false last whiff is marked like any other lie.
- Anyone who has had their turn or voted can ring the bell, and once its time is up can go on without the rest. Those stay put and announce nothing, or lose their vote, and can play again at the next stop. If the smuggler is among them, the fruit rolls one seat by lot.
- Each bus has a chat, which keeps its latest 200 messages.
- One account can host 200 rides and send 1,000 messages in a day, by UTC. Canceled rides don't count, and nor do messages that a chat no longer keeps.
- A change beyond the day's 5,000 is refused with "You've saved 5,000 changes today. Please try again later." Turns, votes and new passwords count too, so the others may have to ring the bell and go on without that person.
- One account can try 60 codes in an hour, right or wrong. Joining a rematch isn't a try, and a restart of the server clears the count.
- The host can add regulars, whom the app plays. One may be the smuggler or the accomplice, and each knows only what a person in their seat would. They take their turns first, tell their last whiff as the vote opens, and vote just after the first person does. On a ride that was saved at the vote before they could tell it, they don't.
- A smuggling regular announces the true readings of an imaginary fruit, which starts under any seat, by lot, and slides one seat at each stop. They vote for a seat where that story could end, siding with a popular one, and name a suspect by lot. So they may vote for the real fruit's seat, or name their own accomplice. With an accomplice, they always name the imaginary fruit's next seat as the cover, and vote for the Depot's.
- An accomplice regular announces the cover's smell, or the truth if there's no cover. They vote for the Depot's cover, or with none for a seat drawn by lot, and name an innocent, drawn by lot.
- An innocent regular tells the truth. They vote for a seat that fits their own nose and all but one of the others, or all but two if there's an accomplice, and name someone whom they left out. If no seat fits, they vote for one that fits their own nose, and name any other passenger, drawn by fair lot.
- After the search, the first to press "Ride again" hosts a new ride, with the same regulars and house rules. The others are offered a place on it until it leaves.
- The first screen lists someone's latest 50 rides, and ranks the people on the finished ones by wins. An accomplice's win counts under "Wins", but not "Got away". "Named" counts votes that named the smuggler, apart from the accomplice's own, and so does the verdict's "knew it all along".
- A newcomer is put as far from the others as possible, until the host moves them.
- Someone whom the host takes off can board again with the code.
- Finished rides are kept for ever.
- A ticket, with its role and readings, starts face down each time the ride's page is opened.
- With the ticket hidden, the turn's form has the readings, the next seat and "Take my turn". No reading is chosen at first, and choosing one is enough. Face up, the smuggler also has to choose a slide. Neither a turn nor a refusal turns the ticket over.
- With the ticket face up, each seat that fits the notebook has a star, in every theme and whoever sits there. A hidden ticket shows none.
- Hiding the ticket hides the partner and the cover too. A turn's choices are kept when the ticket is turned either way, until the turn is taken or the stop ends. The reading and the seat stay in sight. A slide or a cover that was chosen face up is kept out of sight, and counts in a turn that's taken face down. None of them is stored on the device, so a reload clears them.
- While the bus waits for someone's turn or vote and its form is out of sight, a button that leads there stays at the foot of their screen, whatever its size and whatever their role. It brings the form to the foot of the screen, whether the ticket is hidden or not, and never turns it over.
- On a ride's screen, notices and refusals are shown at the top, over the header, wherever it's scrolled to. The bell's toast comes below them. If there are too many to fit above a form, the newest are shown. Only the chat keeps its errors beside it.
- "The server can't be reached" goes by itself once the screen shows a later stop, the vote or the search, unless it's about a chat message. A refusal doesn't, so someone whose turn came too late is still told.
- An account is a name of up to 16 characters and a password. A new name can't be a regular's or "You", have two spaces in a row, or have both a Latin letter and a Cyrillic or Greek one. An older account with such a name still signs in. The app sends no mail, and has no staff.
- The invitation word has to match exactly, apart from spaces at either end. Those don't count toward its 12 characters either, so the server won't start with a JOIN_WORD of just spaces. Without the word, nobody is told whether a name is taken. Wrong tries at it aren't limited.
