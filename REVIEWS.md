# Reviews

## 2027-01-08, of 940cf15

One small bug, in a reason that the page gives. I found nothing wrong with the money, the three rules for breaks, or the saving.

### What I tried

- 1,500 random evenings over 40 games, with 34,660 calls of all kinds, some in a break's first second or the second before. I checked the fill, rivals and hours after each step, and that each Add :30 could be undone exactly. At 10:00 I checked that each spot was billed or owed once, and that a reload gave the same evening. I also compared the reasons for each call's moves with the breaks before and after.
- The built page in Chromium, with the mouse and keys, at 1366 and 320 px: adding, reloading and dropping, both downloads, a double click on Skip to 10:00, two tabs, and saves that were cut short or made up. I played one evening on the running clock with calls throughout. One with 1,010 calls reopened in under 2 seconds.

### Bugs

**1. A spot says "Made way for another spot" when no spot took its place.** It's rare, at 17 moves in the 34,660 calls, and I saw it cost no money.

- Input: in the first game, with nothing kept, press Next break three times (7:14:35), then Cut to news, and then add 30 seconds to the 7:31 break.
- Right answer: Anvil :15 stays in the 9:04 break, or its move has a true reason. README.md says that the page "says why each one moved", and it's what the coordinator would tell the advertiser.
- What it did: the list of changes and Anvil's card say "Made way for another spot → 8:27". But the 9:04 break gained no spot. It went from "2:30 spots + 0:00 promos" to "2:15 spots + 0:15 promos", with the same four other spots.
- With one call: in the sixth game, press Next break three times (7:24:53), and cancel the 9:39 break. Orbit :15 leaves the 8:28 break for 7:59 with that reason, and a promo takes its place.

### For the owner to decide

None of these is counted as a bug, but each could hurt a user.

1. **Add :30 can carry a break over the hour, and put out its own spots.** In the first game, press Next break six times (7:47:00), and add 30 seconds to the 7:57 break. It now ends at 8:00:03, so Bison :60 "Slid out of its hours", and the amount at risk goes from $0 to $5,300. Drop :30 undoes that. The ticket disables the button "where the break can't take the extra time", and a standby break's is disabled in this case. Should an ordinary break's be?
2. **Restoring a break during the news can't be taken back from its row.** At 7:00:00, cancel the 7:01 break, cut to news, and restore the break. It's "Lost to news", takes its 2:00 back, and has no Cancel button until the news is ended. In one random evening, such a Restore put $12,200 more at risk. Should it be offered, or should the row keep Cancel?
3. **News in a break's first second loses the whole break, and Next break stops at just that second.** Press Next break, Cut to news, and End the news. The 7:01 break "Ran 0:00 of 2:00" and $4,050 is at risk, though nothing went out.
4. **One key in a forgotten tab replaces the kept evening, with no warning.** Open two tabs, play one to 8:43, press S in the other, and reload the first. It's back at 7:00:00. A save that can't be read also opens 7:00:00, without a word.
5. **The greedy packer leaves some money.** In 15 of the first 50 games, left alone, packing the last breaks afresh at the final buzzer would have earned more. The most was $1,050 of the $9,950 lost, in the 22nd game. Earlier in an evening the gap can be wider. At 7:42:38 in the fifth game, $6,000 is at risk, though every spot could have a place.
