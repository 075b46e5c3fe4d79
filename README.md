# Commercial Breaks Running Late

You're the traffic coordinator at Channel 47. Tonight's commercials were sold for a basketball game that ends at 9:00, and it won't. As reviews, injuries and timeouts slide the evening, the page refills every break, finds replacement airings for the spots that get bumped, and says why each one moved.

    stet run --watch    # serves it at http://127.0.0.1:8080
    stet test           # needs Node 22.15 or later, and Chromium
    stet prove
    stet release        # writes the site to site/dist

The page has no server. It's written in Stet, whose pages are experimental, and has been tried only in Chromium.

## Open questions for the owner

The brief doesn't settle these. Each says what the page does today, and what it could do.

1. **Should undoing a call put the log back as it was?** Restoring a break repacks from wherever the spots have gone, so it can leave more at risk than before. In the first game, press Next break three times, then cancel and restore the 8:27 break, and $0 at risk becomes $2,000. Of 892 such undos in ten games, 106 left more at risk and 172 left less. The packer could keep the earlier plan, or search harder, which would move more spots. At 8:00, 60 random restarts beat its plan in 19 of 50 games, by at most $2,350.
2. **May a spot air in a break that's only partly within its hours?** Today the whole break has to be. In 4 of 50 games left alone, an owed spot would have fitted in place of promos, with all its own seconds in hours. One is Nimbus :45, for $5,650, in game 33's 7:59:50 break. Allowing it would mean that a break can't always run its dearest seconds first.
3. **Should a break be joined late, or run in part?** One that starts even a second before the news ends is lost whole, and so is one that would end a second after 10:00. What's left of it could be refilled.
4. **Should an evening be kept?** A reload loses it without warning, and Next game and Replay discard its report. The page could save the game's number and your calls, and replay them.
5. **May a bumped spot take the place of one whose own break is fine?** It does if that earns more, and 8 of the 11 airings owed in the first game, left alone, were outbid. Bookings could be firm instead, with bumped spots taking only free room.

## Using it

Press **Go on air** (P). An evening takes about five minutes, or you can skip to the next break (B) or to the end.

- **Force overtime** (O) has the game end in a tie. That adds two short breaks, and pushes the later ones back.
- **Cancel break** (C) drops the one that's on the air, or else the next, and wins back its time. The log has a button for each break that can still air, and can restore a canceled one until its time comes.
- **Cut to news** (N) leaves for up to ten minutes. The game goes on unseen, and any break that starts meanwhile is lost.

Click a spot for its terms and its history. Hover over a promo or a bar of the timeline for its name, or Tab to it, and go along the timeline with the arrow keys. At 10:00 you get the record of what aired, the revenue lost and the airings owed, with CSV downloads, and learn whether your calls did better than leaving the same game alone.

## The rules

These are proved, for any game and any commands.

- **Every planned break is filled to the exact second** by its spots and promos, which follow each other with no gap or overlap.
- **Competing advertisers never share a break.** Two advertisers compete if they're in the same trade.
- **No spot is placed or shown outside its permitted hours,** for even a second.
- **A spot that's cut off partway is never billed.** The billed total is the price of just those spots that ran to their last second, and the rebooked total is the part of it that aired in another break.
- **At 10:00, each spot that was sold has been billed once or is owed once.** The revenue lost is what was sold less what was billed. Until then, the billed, still-to-air and at-risk figures add up to what was sold.
- No spot is planned in two breaks, or planned again once it's been billed. No bumped spot waits while a break to come could take it in place of promos, and a break refuses one only for its hours, its trade or a lack of room.
- Within a break, the spots that pay most for each second go first, however close the rates, and promos go last.
- The planned breaks are just those that the sliding schedule can still air, at its times and lengths. As the clock reaches one, it goes on the air as planned, and then keeps step with the clock. Once it has ended, it's never credited with a second that the clock hasn't reached.
- A break comes off the air at once for news, a cancellation or an early restart. Nothing from a break is shown during the news, or from 10:00 on.
- A break's lines in the as-run record are just the spots and promos that began, each once and in order, and cover every second that it ran. A spot that ran in full has its price, and says "Aired" in its booked break or "Replacement" in another. One that didn't says "Cut off", with no charge. The record's charges add up to the bill.

The proofs stop in these places.

- They're about the values in site/src/rules, and not about what the page draws or downloads.
- They take on trust each advertiser's trade, and each spot's length, price and hours.
- They say nothing of a call that panics or never ends, and it isn't proved that the packer ends. Eight claims also assume that a function they call returns: `running_order`, `Playout.airings`, `Playout.current_cue` or `Accounts.of`.

These are only tested.

- How far each stoppage, overtime or official's call moves the schedule, and that none of them ends a break without cause. Generated evenings, with generated meddling, are watched second by second, and the record and the bill have to match what was seen.
- The times, names and reasons in the two records, the order of the breaks in the as-run record, and the CSV files.
- Which spot gets which break, and the order of two that pay the same rate. The best mix for one break is compared with trying every mix. Across the evening the packer is greedy, so it may not find the most revenue possible.
- The game, what's sold, the reasons that are given for each move, the comparison with leaving the game alone, and all that the page draws.

A few things are checked at run time, and would panic: that no segment's length is negative, that no play follows the final buzzer, that an owed spot has a reason, and any sum, index or range that the compiler couldn't prove safe.

## Where the brief was silent

- The log closes at 10:00, even if the game hasn't ended. A break that would end later doesn't air.
- A whole break has to be within a spot's hours, and an advertiser doesn't run twice in one.
- The officials may change a break's length as it begins, which leaves time to refill it. They may also restart play early, which doesn't.
- A bumped spot takes free room first, then has one other spot move, and then outbids others if their break would earn more. So two cheaper spots can put out a dearer one. It goes back to its booked break if that has room again.
- A break runs its dearest seconds first, so an early end takes its cheapest. Of two spots at the same rate, the one that was sold first leads.
- A replacement airing tonight is billed in full. A spot that never airs in full counts as revenue lost, and as one airing owed.
- Games come in a fixed order, and nothing is saved, so a reload starts the first one again.

## The code

site/src/rules has the rules, with no vars or views. Start at breaks.stet, whose type carries the first three, and playout.stet, which has the fourth. traffic.stet's type keeps each spot in one place. evening.stet joins the game, the rundown and the packer, and its type ties the breaks to the clock. site/src/studio.stet has the page's state, and site/src/views draws it.

The page uses Stet's look, icons, data tables, tabs, dialog, tooltips, shortcuts and list keys. The live log isn't a data table, since its rows are drawings in a fixed order. There are no toasts, since changes come every few seconds and are worth keeping in a list.
