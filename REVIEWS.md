# Reviews

## 2027-01-08, of 940cf15

One small bug, in a reason that the page gives. I found nothing wrong with the money, the three rules for breaks, or the saving.

### What I tried

- 1,500 random evenings over 40 games, with 34,660 calls of all kinds, some in a break's first second or the second before. I checked the fill, rivals and hours after each step, and that each Add :30 could be undone exactly. At 10:00 I checked that each spot was billed or owed once, and that a reload gave the same evening. I also compared the reasons for each call's moves with the breaks before and after.
- The built page in Chromium, with the mouse and keys, at 1366 and 320 px: adding, reloading and dropping, both downloads, a double click on Skip to 10:00, two tabs, and saves that were cut short or made up. I played one evening on the running clock with calls throughout. One with 1,010 calls reopened in under 2 seconds.

### Bugs

**1. A spot says "Made way for another spot" when no spot took its place.** It's rare, at 17 moves in the 34,660 calls, and I saw it cost no money.

- Input: in the first game, with nothing kept, press Next break three times (7:14:35), then Cut to news, and then add 30 seconds to the 7:31 break.
- Right answer: Anvil :15 stays in the 9:04 break, or its move has a true reason. README.md says that the page "says why each one moved", and it's what the coordinator would tell the advertiser.
- What it did: the list of changes and Anvil's card say "Made way for another spot → 8:27". But the 9:04 break gained no spot. It went from "2:30 spots + 0:00 promos" to "2:15 spots + 0:15 promos", with the same four other spots.
- With one call: in the sixth game, press Next break three times (7:24:53), and cancel the 9:39 break. Orbit :15 leaves the 8:28 break for 7:59 with that reason, and a promo takes its place.

### For the owner to decide

None of these is counted as a bug, but each could hurt a user.

1. **Add :30 can carry a break over the hour, and put out its own spots.** In the first game, press Next break six times (7:47:00), and add 30 seconds to the 7:57 break. It now ends at 8:00:03, so Bison :60 "Slid out of its hours", and the amount at risk goes from $0 to $5,300. Drop :30 undoes that. The ticket disables the button "where the break can't take the extra time", and a standby break's is disabled in this case. Should an ordinary break's be?
2. **Restoring a break during the news can't be taken back from its row.** At 7:00:00, cancel the 7:01 break, cut to news, and restore the break. It's "Lost to news", takes its 2:00 back, and has no Cancel button until the news is ended. In one random evening, such a Restore put $12,200 more at risk. Should it be offered, or should the row keep Cancel?
3. **News in a break's first second loses the whole break, and Next break stops at just that second.** Press Next break, Cut to news, and End the news. The 7:01 break "Ran 0:00 of 2:00" and $4,050 is at risk, though nothing went out.
4. **One key in a forgotten tab replaces the kept evening, with no warning.** Open two tabs, play one to 8:43, press S in the other, and reload the first. It's back at 7:00:00. A save that can't be read also opens 7:00:00, without a word.
5. **The greedy packer leaves some money.** In 15 of the first 50 games, left alone, packing the last breaks afresh at the final buzzer would have earned more. The most was $1,050 of the $9,950 lost, in the 22nd game. Earlier in an evening the gap can be wider. At 7:42:38 in the fifth game, $6,000 is at risk, though every spot could have a place.

## 2027-01-08, a second look, of e8ae18f

One more small bug, which cost no money. The code is the same as in the review above, and its bug is still there. I found nothing wrong with the figures, the three rules for breaks, or the saving.

### What I tried

- **What the page draws, which no proof covers.** I played 60 games with random calls on the built page in Chromium, in 4,645 steps. After each, I read the fill, rivals, hours, money and the spot on the monitor from the page itself. At 10:00 I checked both downloads and three owed spots' cards against the report. At 281 reloads, the page that had been running matched the one that was drawn afresh.
- **Evenings from older versions.** I played 100 random evenings on the code from before standby breaks, and 100 on the code from before Add :30. Today's code gave each the same record, the same spots owed and the same list of changes.
- **Reasons against what really happened,** for the game's own changes and the airings owed. That took up to 100 games left alone, and 9,341 single calls in 20 games.
- **The browser.** I tried blocked storage, Back, a frozen tab, a held Enter, Ctrl+C, capital letters, and shortcut letters in the search box. I also tried slow clicks on a running clock, double clicks on the desk, the rows, Next game and Replay, and short and tablet windows.

### Bugs

**1. A spot is "Outbid for its place" by one that pays exactly the same.** It's rare. I saw it once in 50 games left alone, and in none of the 9,341 calls.

- Input: go to the 26th game, by Skip to 10:00 and Next game 25 times. Press Next break 11 times (8:13:57), and read the newest change, "Foxes timeout, an extra break".
- Right answer: Zippy :30, $1,350, keeps its place in the Final buzzer break, or loses it for a true reason. README.md says that a bumped spot "outbids others if their break would earn more", and this one earns the same.
- What it did: that spot says "Outbid for its place" and "No room". Another Zippy :30, also $1,350, takes its place and says "Room opened up → 9:07". The break has the same five other spots, and says "2:15 spots + 0:15 promos = 2:30 · $10,000" before and after.

### For the owner to decide

None of these is counted as a bug, but each could hurt a user.

1. **An airing can be owed because "Its break was canceled", though that break ran in full.** In the first game, press Next break 19 times (9:36:24), and cancel the 9:54 break. Press Next break, restore it, and skip to 10:00. Zippy :60, $3,950, is owed for that reason, while What aired has all 2:30 of the break, with other spots in it. That is how Zippy first lost its place, but an advertiser who sees both records would doubt it. It can happen with no calls too. In the 52nd game, Hops :60 says "Its break ran past 10:00", and that break ran in full at 9:56:48. Should the reason change when a spot's break comes back without it?
2. **"Room opened up" is also said of a spot that put others out.** Leave the first game alone, and open the change at 9:22. Volta :45 says "Room opened up → 9:52". That break was full and got no longer, and Bison :30 and Tundra :30 were outbid to make the room. Should such a spot say that it outbid them?
3. **Early breaks run promos in place of spots that end up owed.** A spot that still has a later place stays there, and only a standby break pulls such spots forward. In the 11th game, left alone, the timeout at 7:34:34 is 1:02 of promos and nothing else. Doze :60, $2,700, could have run in it, and ends up owed. In 39 of the first 50 games, some owed spot would have fit in an earlier break's promos. That's hindsight, and no rule is broken. Should a timeout pull spots forward too?
