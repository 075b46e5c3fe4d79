# Commercial Breaks Running Late

You're the traffic coordinator at Channel 47. Tonight's commercials were sold for a basketball game that ends at 9:00, and it won't. As reviews, injuries and timeouts slide the evening, the page refills every break, finds replacement airings for the spots that get bumped, and says why each one moved.

    stet run --watch    # serves it at http://127.0.0.1:8080
    stet test           # needs Node 22.15 or later, and Chromium
    stet prove
    stet release        # writes the site to site/dist

The page has no server. It's written in Stet, whose pages are experimental, and has been tried only in Chromium.

## Using it

Press **Go on air** (P). An evening takes about five minutes, or you can skip to the next break (B) or to the end.

- **Force overtime** (O) has the game end in a tie. That adds two short breaks, and pushes the later ones back.
- **Cancel break** (C) drops the one that's on the air, or else the next, and wins back its time. It passes over a break that falls in the news or runs past 10:00. In the log, every break that has yet to start has Cancel, even one of those, and a canceled one has Restore until its time comes.
- **Cut to news** (N) leaves for up to ten minutes. The game goes on unseen, and any break that starts meanwhile is lost.
- **Stand by** (S) takes an extra break the next time that play is stopped for long enough. Until then, the same button and key **Stand down**.
- **Add :30**, in a break's row, runs that break 30 seconds long. The same button then says **Drop :30**. It has no key.

Click a spot for its terms and its history. Hover over a promo or a bar of the timeline for its name, or Tab to it, and go along the timeline with the arrow keys. At 10:00 you get the record of what aired, the revenue lost and the airings owed, with CSV downloads, and learn whether your calls did better than leaving the same game alone.

## Adding 30 seconds

Each break that has yet to start, and can still air, has the button. Any number of them may be lengthened, but each just once. Adding the time and dropping it are both listed as your calls.

- The break gets 30 seconds longer, the evening after it runs 30 seconds later, and the breaks are refilled as usual. A later one may slide past 10:00.
- The button is disabled if the break would then end after 10:00.
- You can drop the time until the break is due to start, even if by then it runs past 10:00 or falls in the news.
- A canceled break has neither button. It keeps its extra time, and has it again when it's restored.
- The officials go by the longer length, and may still trim it, stretch it or restart play early.
- A standby break never covers play or moves anything, so its 30 seconds come out of its stoppage, and the evening runs no later. Its button is also disabled if it would then end less than 10 seconds before play resumes, or outside the hours of a spot that's in it.

## Standby breaks

A standby break is added at the first second at which you're standing by, play is stopped, no news is on and a break fits. That may be at once. It's listed as your call, and ends the standing by.

- Play is stopped during a review, an injury and the like. A timeout is a break already.
- The break starts 10 seconds later. Its length is the largest multiple of 15 seconds, up to 2:00, that ends by 10:00 and at least 10 seconds before play resumes. Less than 1:00 doesn't fit.
- A stoppage gets one at most, even if that one is canceled or lost.
- Three may go on the air in an evening, however briefly, and one counts as left until it does. After the third, or the final buzzer, standing by ends and the button is disabled.
- It uses time that the stoppage takes anyway. Adding, lengthening, canceling or cutting it short moves nothing else, and the officials never change it.
- Cancel, Restore and news treat it like any break. Canceling it before it starts takes the call back, and doesn't have you stand by again.

Whenever one joins the breaks to come, and no earlier log comes back, it's filled in three steps. That goes for one that's restored, or that comes back when the news ends, too.

1. It takes the mix of bumped spots with no room that earns the most.
2. It takes every spot that can join it from the breaks after the game, since those may yet slide past 10:00. It goes from the last break to the first, each in its running order. These spots say "Pulled forward to a standby break".
3. The breaks are refilled as usual. But neither this refill nor a later one takes a spot out of a standby break that can still air, even for its booked break. Only an earlier log that comes back can do that, or Drop :30 if its spots no longer fit.

Hours, rivals, running order and promos are as in any break. Its spots are replacements, and are billed in full.

## Taking a call back

You can try a call, read what it costs, and take it back for nothing. Forcing overtime can't be taken back, and nor can cutting a break short.

- A *lull* lasts until the game adds to the list of changes, a break goes on the air, or one is cut short. The clock may run, and a standby break may be added. A break that runs to its end doesn't end a lull, and nor does one whose time passes while it's canceled or lost to news.
- Whenever your calls bring the breaks to come back to the times and lengths that they had earlier in the lull, the log is again exactly as it was then. That holds for any number of calls, in any order, and even if a fresh packing would earn more. In all other cases the breaks are refilled.
- What went out is never undone, so an airing that was cut off stays unbilled.
- Every call stays in the list of changes, with the spots that it moved. A spot that gives up a place only because the log came back says "The earlier log was put back".
- When a log comes back, each spot with no room goes back to the reason that it had with that log. The report and its download go by that for the [reason it's owed](#the-reasons), and its card still has every move.

## The reasons

A reason compares the log before a change with the log after it, and doesn't follow the packer's steps in between.

- A spot says "Made way for another spot" only if some spot joined the break that it left, in the same change.
- It says "Outbid for its place" only if the spots that joined its break in the same change pay more, together, than it does.
- Otherwise, each of those says "Lost its place in a reshuffle", which is also its reason if it's owed. It's listed among those that made way if it has a new place, and among the outbid if it hasn't.
- A spot that had no room says "Took another spot's place" if the same change leaves a spot from the break that it joins with no room, as outbid or reshuffled. Otherwise it says "Room opened up".

An airing is owed for the move that left its spot with no room. But the report and its download say "Its break came back without it" in two cases. The spot's card and the list of changes keep the move as it was given.

- Its break was canceled, was lost to news or ran past 10:00, and went on the air after all, however briefly.
- It "Slid out of its hours", and that break then went on the air wholly within them. That goes by the length that the break had as it began, so one that's within them only because it was cut short hasn't come back.

"Its break was shortened" stays the reason owed, even if that break gets its length back.

## Keeping the evening

- One evening is kept in the browser. Opening the page brings it back, paused at the second that it had reached, or at its report. It goes on just as it would have, standing by if you were, and a call can still be taken back. The speed, the report's tab and an open card aren't kept.
- Next game and Replay replace what's kept, with no warning.
- Open tabs don't disturb each other, and the one that changed its evening last is kept. Opening a tab, pausing, or pressing a key that does nothing isn't a change.
- If nothing is kept, or it can't be read, the first game opens at 7:00:00.
- If the browser refuses a save, the page goes on, and one line says so until a save works. Whatever was kept before stays kept.

## The rules

These are proved, for any game and any calls that you make.

Filling the breaks:

- **Every planned break is filled to the exact second** by its spots and promos, which follow each other with no gap or overlap.
- **Competing advertisers never share a break.** Two advertisers compete if they're in the same trade.
- **No spot is placed or shown outside its permitted hours,** for even a second.
- No spot is planned in two breaks, or planned again once it's been billed.
- No bumped spot waits while a break to come could take it in place of promos. A break refuses one only for its hours, its trade or a lack of room.
- Within a break, the spots that pay most for each second go first, and promos go last.

On the air:

- The planned breaks are just those that the sliding schedule can still air, at its times and lengths.
- Each goes on the air at its planned second, with what was last planned for it, and keeps step with the clock. It's never credited with a second that the clock hasn't reached.
- A break comes off the air at once for news, a cancellation or an early restart. Nothing from a break is shown during the news, or from 10:00 on.
- **No break covers a second of play.**

The money:

- **An airing that's cut off partway is never billed.** That spot is billed only if it runs in full in a later break.
- The billed total is the price of just those spots that ran to their last second. The rebooked total is the part of it that aired outside the spots' booked breaks.
- **At 10:00, each spot that was sold has been billed once or is owed once.** The revenue lost is what was sold less what was billed. Until then, the billed, still-to-air and at-risk figures add up to what was sold.
- A break's lines for the record of what aired are just the spots and promos that began, each once and in order. They cover every second that it ran.
- In those lines, a spot that ran in full has its price, and says "Aired" in its booked break or "Replacement" in another. One that didn't says "Cut off", with no charge. The whole record's charges add up to the bill.
- **No airing is owed for the loss of a break that went on the air.** If the break that's noted as the one where a spot lost its place has aired, the reason isn't that it was canceled, lost to news or past 10:00. If it hasn't, the reason isn't that it came back. That the right break is noted is only tested.

Your calls:

- **No call changes what has gone out, or the bill for it.** Each call that's allowed is added to the list of changes, and nothing is ever taken out of that list.
- **When your calls bring the breaks back, the log comes back too.** If the breaks to come return to times and lengths that they've had in the same [lull](#taking-a-call-back), they get the same spots in the same order, and the same spots are left with no room. The clock may run in between. That Restore and ending the news do bring the breaks back is only tested.
- **Any break that you restore can be canceled again at once, and that leaves the log exactly as it was,** with the same times, lengths and spots. That goes for one that falls in the news or runs past 10:00, too.
- **No break ever has more than 30 seconds of your extra time.** It's at most 30 seconds over the length that it was given, and no call changes that length. The officials may still give it a longer one as it begins.
- **Wherever 30 seconds can be added, they can be dropped at once, and that leaves the log exactly as it was,** with the same times, lengths and spots. Adding them makes that break just 30 seconds longer, and changes no other break's length.
- **A standby break lies within its stoppage,** and is over at least 10 seconds before play resumes.
- **A standby break never moves the game or another break,** whether it's added, lengthened, shortened again, canceled, restored, cut short or lost to news.
- **No more than three standby breaks go on the air in an evening, and no more than one in a stoppage.**

The proofs stop in these places.

- They're about the values in site/src/rules, and not about what the page draws or downloads.
- They take on trust each advertiser's trade, and each spot's length, price and hours.
- They say nothing if the code panics or never ends, and some assume that a function they use returns. The owner has agreed that it's only tested that refilling the breaks always ends, and that nothing panics.

These are only tested.

- The length that each break is given, how far each stoppage, overtime or official's call moves the schedule, and that none of them ends a break without cause. Generated evenings, with generated meddling, are watched second by second, and the record and the bill have to match what was seen.
- That a standby break comes at the first second that it should, what it's filled with, that no refill takes a spot out of it, and when standing by ends. Generated evenings are checked each second against a plain reading of the rules, and against the same evening with no standing by.
- When 30 seconds may be added or dropped, and that a break keeps them while it's canceled or the evening slides. Generated evenings are checked after each step against a plain reading of the rules. That the officials go by the longer length is tried on one break.
- That every break that has yet to start has Cancel or Restore, and that canceling a restored one brings back the reasons too. Generated evenings are checked after each call.
- Whether a spot made way, was outbid, was reshuffled or took another's place, and when a break has come back within a spot's hours. Each spot is followed through the list of changes, in generated evenings and in 60 games left alone, and its reasons have to match a plain reading of [the rules for them](#the-reasons).
- The times, names and other reasons in the two records, including the reasons that come back with a log, and the CSV files.
- That the record of what aired has every break's lines, unchanged and in order. Only its totals are proved.
- Which spot gets which break, and the order of two that pay the same rate. The best mix for one break is compared with trying every mix. Across the evening the packer is greedy, so it may not find the most revenue possible.
- That a reload changes nothing. Generated evenings are reloaded partway, and have to match ones that weren't, then and at 10:00. The saving itself, two tabs and a refused save are tried on the page, whose tests also check after each event that no change went without a save.
- That the breaks are refilled, and no log is put back, once a lull has ended or when the breaks are new to it.
- The game, what's sold, the other reasons that are given for a move, the comparison with leaving the game alone, and all that the page draws.

A few things are checked at run time, and would panic: that no segment's length is negative, that no play follows the final buzzer, that a break is cut short only while it's on, that an owed spot has a reason, and any sum, index or range that the compiler couldn't prove safe.

## Where the brief was silent

- The log closes at 10:00, even if the game hasn't ended.
- A break that starts during the news, or would end after 10:00, is lost whole.
- A whole break has to be within a spot's hours, and an advertiser doesn't run twice in one.
- The officials may change a break's length as it begins, which leaves time to refill it. They may also restart play early, which doesn't.
- A bumped spot takes free room first, then has one other spot move, and then outbids others if their break would earn more. So it may put out a spot whose own break is fine, and two cheaper spots can put out a dearer one. It goes back to its booked break if that has room again, unless it's in a standby break.
- A break runs its dearest seconds first, so an early end takes its cheapest. Of two spots at the same rate, the one that was sold first leads.
- A replacement airing tonight is billed in full. A spot that never airs in full counts as revenue lost, and as one airing owed.
- Games come in a fixed order.

## The code

site/src/rules has the rules, with no vars or views. Start at breaks.stet, whose type carries the first three, and playout.stet, which has the fourth. traffic.stet's type keeps each spot in one place. evening.stet joins the game, the rundown and the packer, and its type ties the breaks to the clock. taking_back.stet states the promises about calls, adding_time.stet the one about extra time, and standing_by.stet the one about play. A standby break isn't a segment of the rundown, but is held by its stoppage and goes by that id, which is why it can't move anything. moves.stet gives each move its reason, and reasons.stet keeps the move that a spot would be owed for. site/src/studio.stet has the page's state, and site/src/views draws it.

What's kept is in diary.stet: the game's number, the second reached, and each call with its time. The page plays those again as it opens, which takes about 5 ms for each call that needs a fresh packing. So **a change to the game, the sales or the packer would also change an evening that's already kept.** One test holds a kept evening to its bill, to give warning of that. saved/ records the diary's layout.

The page uses Stet's look, icons, data tables, tabs, dialog, tooltips, shortcuts and list keys. The live log isn't a data table, since its rows are drawings in a fixed order. There are no toasts, since changes come every few seconds and are worth keeping in a list. The evening isn't in a `storage.slot`, since a slot follows the other tabs.
