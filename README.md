# Commercial Breaks Running Late

You're the traffic coordinator at Channel 47. Tonight's commercials were sold for a basketball game that ends at 9:00, and it won't. As reviews, injuries and timeouts slide the evening, the page refills every break, finds replacement airings for the spots that get bumped, and says why each one moved.

    stet run --watch    # serves it at http://127.0.0.1:8080
    stet test           # needs Node 22.15 or later, and Chromium
    stet prove
    stet release        # writes the site to site/dist

The page has no server. It's written in Stet, whose pages are experimental, and has been tried only in Chromium.

## Using it

Press **Go on air** (P). An evening takes about five minutes, or you can skip to the next break (B) or to the end.

- **Force overtime** (O) has the game end in a tie. That adds two short breaks, and pushes the later ones back.
- **Cancel break** (C) drops the one that's on the air, or else the next, and wins back its time. The log has a button for each break too, and can restore one until its time comes.
- **Cut to news** (N) leaves for up to ten minutes. The game goes on unseen, and any break that starts meanwhile is lost.

Click a spot for its terms and its history. At 10:00 you get the record of what aired, the revenue lost and the airings owed, with CSV downloads, and learn whether your calls did better than leaving the same game alone.

## The rules

These are proved, for any spots and any break.

- **Every planned break is filled to the exact second** by its spots and promos, which follow each other with no gap or overlap.
- **Competing advertisers never share a break.** Two advertisers compete if they're in the same trade.
- **No spot is placed outside its permitted hours,** for even a second.
- **A spot that's cut off partway is charged nothing,** and one that's recorded as running to its end is charged its price. No line of the as-run record has a charge beside something that was cut short.
- A break refuses a spot only for its hours, its trade or a lack of room. A repack returns one break for each slot that it's given, with that slot's time and length.

These are only tested.

- That the breaks follow the sliding schedule, go on the air at their planned second, and stop when the channel leaves them. Generated evenings, with generated meddling, are watched second by second, and the record and the bill have to match what was seen.
- That the totals are right, and that every spot ends up either billed once or owed.
- The choice of spots. The best mix for one break is compared with trying every mix. Across the evening the packer is greedy, so it may not find the most revenue possible.
- The game, the reasons that are given for each move, and all that the page draws.

## Where the brief was silent

- The log closes at 10:00, even if the game hasn't ended. A break that would end later doesn't air.
- A whole break has to be within a spot's hours, and an advertiser doesn't run twice in one.
- The officials may change a break's length as it begins, which leaves time to refill it. They may also restart play early, which doesn't.
- A bumped spot takes free room first, then has one other spot move, and then outbids cheaper ones. It goes back to its booked break if that has room again.
- Within a break, the spots that pay most for each second go first, and promos go last.
- A replacement airing tonight is billed in full. A spot that never airs in full counts as revenue lost, and as one airing owed.
- Games come in a fixed order, and nothing is saved, so a reload starts the first one again.

## The code

site/src/rules has the rules, with no vars or views. Start at breaks.stet, whose type carries the first three, and playout.stet, which has the fourth. evening.stet joins the game, the rundown and the packer. site/src/studio.stet has the page's state, and site/src/views draws it.

The page uses Stet's look, icons, data tables, tabs, dialog, tooltips and shortcuts. The live log isn't a data table, since its rows are drawings in a fixed order. There are no toasts, since changes come every few seconds and are worth keeping in a list.
