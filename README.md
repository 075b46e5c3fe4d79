# Commercial Breaks Running Late

This web page is a simulation in which you're the traffic coordinator at Channel 47, the person who schedules its commercials. Tonight's were sold for a basketball game that ends at 9:00, and it won't. As reviews, injuries and timeouts slide the evening, the page refills every break, finds replacement airings for the commercials that get bumped, and says why each one moved. You try to lose as little money as you can by 10:00.

## Try it

Run this in the project's folder, and open http://127.0.0.1:8080. You need Stet, and Node 22.15 or later.

    stet run --watch

On your first visit, the page opens "On time", and its monitor says "You have 81 commercials to air by 10:00." Press **Stand by**, and then **Skip to 10:00**. The report shows that $21,550 is lost and 9 airings are owed, and it says:

> Left alone, this game would have lost $28,500. Your calls saved $6,950.

The page has no server. Stet's pages are experimental, and this one has been tried only in Chromium.

## The words that it uses

- A *spot* is one airing of a commercial that an advertiser has bought. It has a length, a price, and the hours in which it may air.
- A spot's *booked break* is the one that it was sold for. If it airs in any other, that's a *replacement*.
- A *promo* is the channel's own commercial, which fills time and earns nothing.
- The *log* is the plan of which spots and promos go in each break to come.
- A spot that loses its place is *bumped*. While no break has room for it, its price is *at risk*.
- A *call* is something that you do to the evening, such as canceling a break.
- The *list of changes*, headed "What moved, and why", has each call and each event of the game that changed the evening, with the spots that it moved.

## Playing an evening

Press **Go on air** (P). An evening takes about five minutes, or you can skip to the next break (B) or to 10:00. You can make these calls along the way.

- **Force overtime** (O) has the game end in a tie. That adds two short breaks, and pushes the later ones back.
- **Cancel break** (C) drops the break that's on the air, or else the next, and wins back its time. It passes over a break that falls in the news or runs past 10:00. In the log, every break that has yet to start has Cancel, even one of those, and a canceled one has **Restore** until its time comes.
- **Cut to news** (N) leaves the game for up to ten minutes, while it goes on unseen.
- **Stand by** (S) takes an extra break the next time that play is stopped for long enough. Until then, the same button and key **Stand down**.
- **Add :30**, in a break's row, runs that break 30 seconds long. The same button then says **Drop :30**. It has no key.

You can try most calls, read what they cost, and [take them back](#taking-a-call-back) for nothing.

Click a spot to see its card, which has its terms and its history. Hover over a promo or a bar of the timeline for its name, or Tab to it, and go along the timeline with the arrow keys.

The log closes at 10:00, even if the game hasn't ended. The report then gives the record of what aired, the revenue lost and the airings owed, with CSV downloads. It also says whether your calls did better than leaving the same game alone. You can replay that game or go on to the next, and the games come in a fixed order.

## The rules

The rules that are listed as proved hold for any game and any calls that you make. **All the others are only tested.** [How sure the rules are](#how-sure-the-rules-are) says where the proofs stop, and how the rest is tested.

### Filling the breaks

These are proved.

- **Every planned break is filled to the exact second** by its spots and promos, which follow each other with no gap or overlap.
- **Competing advertisers never share a break.** Two advertisers compete if they're in the same trade, so none runs twice in one break either.
- **No spot is placed or shown outside its permitted hours.** Its whole break has to be within them.
- No spot is planned in two breaks, or planned again once it's been billed.
- No bumped spot waits while a break to come could take it in place of promos. A break refuses one only for its hours, its trade or a lack of room.
- Within a break, the spots that pay most for each second go first, and promos go last. So an early end takes the cheapest seconds.

These are only tested.

- A bumped spot takes free room first, then has one other spot move, and then outbids others if their break would earn more. So it may put out a spot whose own break is fine, and two cheaper spots can put out a dearer one.
- A spot goes back to its booked break if that has room again, unless it's in a standby break.
- Of two spots at the same rate, the one that was sold first leads.

This way of packing is greedy, so across an evening it may not find the most revenue possible.

### On the air

These are proved.

- The planned breaks are just those that the sliding schedule can still air, at its times and lengths. A break that starts during the news, or would end after 10:00, is lost whole.
- Each goes on the air at its planned second, with what was last planned for it, and keeps step with the clock. It's never credited with a second that the clock hasn't reached.
- A break comes off the air at once for news, a cancellation or an early restart of play. Nothing from a break is shown during the news, or from 10:00 on.
- **No break covers a second of play.**

What the game's officials do is only tested. They may trim or stretch a break as it begins, which leaves time to refill it. They may also restart play early, which doesn't.

### The money

These are proved.

- **An airing that's cut off partway is never billed.** That spot is billed only if it runs in full in a later break.
- The billed total is the full price of just those spots that ran to their last second. The rebooked total is the part of it that aired as replacements.
- **At 10:00, each spot that was sold has been billed once or is owed once.** The revenue lost is what was sold less what was billed. Until then, the billed, still-to-air and at-risk figures add up to what was sold.
- A break's lines for the record of what aired are just the spots and promos that began, each once and in order. They cover every second that it ran.
- In those lines, a spot that ran in full has its price, and says "Aired" in its booked break or "Replacement" in another. One that didn't says "Cut off", with no charge. The whole record's charges add up to the bill.

### Adding 30 seconds

These are proved.

- Add :30 makes that break just 30 seconds longer, and changes no other break's length.
- **No break ever has more than 30 seconds of your extra time.** It's at most 30 seconds over the length that it was given, and no call changes that length.

These are only tested.

- Each break that has yet to start, and can still air, has the button, and any number of them may be lengthened, each just once. The button is disabled if the break would then end after 10:00.
- The evening after that break runs 30 seconds later, and the breaks are refilled as usual. A later one may slide past 10:00.
- You can drop the time until the break is due to start, even if by then it runs past 10:00 or falls in the news.
- A canceled break has neither button. It keeps its extra time, and has it again when it's restored.
- The officials go by the longer length, and may still trim it, stretch it or restart play early.
- A standby break's 30 seconds come out of its stoppage. Its button is also disabled if it would then end less than 10 seconds before play resumes, or outside the hours of a spot that's in it.

### Standby breaks

A *stoppage* is a review, an injury or the like. A timeout isn't one, since it's a break already. A *standby break* is the extra break that standing by takes, in time that a stoppage uses anyway.

These are proved.

- **A standby break lies within its stoppage,** and is over at least 10 seconds before play resumes.
- **A standby break never moves the game or another break,** whether it's added, lengthened, shortened again, canceled, restored, cut short or lost to news.
- **No more than three standby breaks go on the air in an evening, and no more than one in a stoppage.**

These are only tested.

- One is added at the first second at which you're standing by, play is stopped, no news is on and a break fits. That may be at once. It's listed as your call, and ends the standing by.
- It starts 10 seconds later. Its length is the largest multiple of 15 seconds, up to 2:00, that ends by 10:00 and leaves those 10 seconds before play. Less than 1:00 doesn't fit.
- A stoppage gets no second one, even if its first is canceled or lost.
- Each counts as one of your three once it goes on the air, however briefly. After the third, or the final buzzer, standing by ends and the button is disabled.
- Cancel, Restore and news treat it like any break, but the officials never change it. Canceling it before it starts takes the call back, and doesn't have you stand by again.

Hours, rivals, running order and promos are as in any break, and its spots are replacements. Whenever one joins the breaks to come, and no earlier log comes back, it's filled in three steps. That goes for one that's restored, or that comes back when the news ends, too.

1. It takes the mix of bumped spots with no room that earns the most.
2. It takes every spot that can join it from the breaks after the game, since those may yet slide past 10:00. It goes from the last break to the first, each in its running order. These spots say "Pulled forward to a standby break".
3. The breaks are refilled as usual. But neither this refill nor a later one takes a spot out of a standby break that can still air. Only an earlier log that comes back can do that, or Drop :30 if its spots no longer fit.

### Taking a call back

You can take a call back for nothing within the same *lull*. A lull lasts until the game adds to the list of changes, a break goes on the air, or one is cut short. The clock may run, and a standby break may be added. A break that runs to its end doesn't end a lull, and nor does one whose time passes while it's canceled or lost to news. Forcing overtime can't be taken back, and nor can cutting a break short.

These are proved.

- **No call changes what has gone out, or the bill for it.** Each call that's allowed is added to the list of changes, and nothing is ever taken out of that list.
- **When your calls bring the breaks back, the log comes back too.** If the breaks to come return to times and lengths that they've had in the same lull, they get the same spots in the same order, and the same spots are left with no room. That holds for any number of calls, in any order, and even if a fresh packing would earn more.
- **Any Add :30 can be dropped at once, and any break that you restore can be canceled again at once.** Each leaves the log exactly as it was, with the same times, lengths and spots. That goes for a restored break that falls in the news or runs past 10:00, too.

These are only tested.

- Restoring a break that you canceled, or ending the news, does bring the breaks back.
- If a lull has ended, or the breaks are new to it, they're refilled and no log comes back.
- A spot that gives up a place only because the log came back says "The earlier log was put back".
- When a log comes back, each spot with no room goes back to the reason that it had with that log. The report and its download go by that, and the spot's card still has every move.

### The reasons

A reason compares the log before a change with the log after it, and doesn't follow the packer's steps in between. These are only tested.

- A spot says "Made way for another spot" only if some spot joined the break that it left, in the same change.
- It says "Outbid for its place" only if the spots that joined its break in the same change pay more, together, than it does.
- Otherwise, each of those says "Lost its place in a reshuffle". It's listed among those that made way if it has a new place, and among the outbid if it hasn't.
- A spot that had no room says "Took another spot's place" if the same change leaves a spot from the break that it joins with no room, as outbid or reshuffled. Otherwise it says "Room opened up".

An airing is owed for the move that left its spot with no room. "Its break was shortened" stays the reason owed, even if that break gets its length back. But the report and its download say "Its break came back without it" in two cases, while the spot's card and the list of changes keep the move as it was given.

- Its break was canceled, was lost to news or ran past 10:00, and went on the air after all, however briefly.
- It "Slid out of its hours", and that break then went on the air wholly within them. That goes by the length that the break had as it began, so one that's within them only because it was cut short hasn't come back.

Part of that is proved. **No airing is owed for the loss of a break that went on the air,** and no break is said to have come back unless it went on the air. The proof goes by the break that's noted for each spot, and that the right one is noted is only tested.

### Keeping the evening

These are only tested.

- One evening is kept in the browser. Opening the page brings it back, paused at the second that it had reached, or at its report. It goes on just as it would have, standing by if you were, and a call can still be taken back. The speed, the report's tab and an open card aren't kept.
- Next game and Replay replace what's kept, with no warning.
- Open tabs don't disturb each other, and the one that changed its evening last is kept. Opening a tab, pausing, or pressing a key that does nothing isn't a change.
- If nothing is kept, or it can't be read, the first game opens at 7:00:00.
- If the browser refuses a save, the page goes on, and one line says so until a save works. Whatever was kept before stays kept.

## How sure the rules are

The proofs stop in these places.

- They're about the values in site/src/rules, and not about what the page draws or downloads.
- They take on trust each advertiser's trade, and each spot's length, price and hours.
- They say nothing if the code panics or never ends, and some assume that a function they use returns. The owner has agreed that it's only tested that refilling the breaks always ends, and that nothing panics.

Most of the rest is tested on generated evenings, in which a pretend coordinator makes calls at random.

- Evenings are watched second by second, and the record and the bill have to match what was seen. That tests the length that each break is given, how far each event moves the schedule, and that none ends a break without cause. It also tests that the record has every break's lines, unchanged and in order, since only its totals are proved.
- Standby breaks are checked each second against a plain reading of their rules, and against the same evening with no standing by.
- Extra time, Cancel, Restore and the logs that come back are checked after each call against a plain reading of their rules. That the officials go by the longer length is tried on one break.
- Each spot is followed through the list of changes, and its reasons have to match a plain reading of their rules. That's also done in 60 games left alone.
- Evenings are reloaded partway, and have to match ones that weren't, then and at 10:00.
- The best mix of spots for one break is compared with trying every mix.

Examples test the game, what's sold, which spot gets which break, the other reasons, the times and names in the two records, the CSV files, the comparison with leaving the game alone, and all that the page draws. The saving itself, two tabs and a refused save are tried on the page, whose tests also check after each event that no change went without a save.

A few things are checked at run time, and would panic. No segment of the evening may have a negative length, no play may follow the final buzzer, a break may be cut short only while it's on, and an owed spot must have a reason. Any sum, index or range that the compiler couldn't prove safe is checked too.

## The code

    stet test       # runs the tests, some of which need Chromium
    stet prove      # proves the claims
    stet release    # does both, and writes the site to site/dist

site/src/studio.stet has the page's state, and site/src/views draws it. site/src/rules has the rules, with no vars or views, and is best read in this order.

| File | What it has |
|-|-|
| breaks.stet | A planned break, whose type keeps it full, free of rivals and within its spots' hours. |
| playout.stet | A break that has gone on the air, and what may be billed for it. |
| packing.stet | The packer, which proposes a break for each spot. |
| traffic.stet | The log, whose type keeps each spot in one place. It also holds the lull's earlier logs, each with its reasons. |
| segments.stet | The pieces of an evening. Every break has a `Timing`. A standby break is held by its stoppage and goes by that id, which is why it can't move anything. |
| rundown.stet | The segments end to end, and how they slide. The folder rundown has its parts, which are the fitting of a standby break, the spec functions and the lemmas. |
| reasons.stet, moves.stet | The table of every reason, and the choice of one for each move. |
| evening.stet | The game, the rundown and the log together. A call is a `Command`, and every change goes through `put_into_effect`. |
| promises.stet | The proofs that no break covers play, and that calls can be taken back. |
| accounts.stet, records.stet | The money, and the report's two records. |
| diary.stet | What's kept in the browser. |

A diary has the game's number, the second reached, and each call with its time, and saved/ records that layout. The page plays the calls again as it opens, which takes about 5 ms for each that needs a fresh packing. So **a change to the game, the sales or the packer would also change an evening that's already kept.** One test holds a kept evening to its bill, to give warning of that.

The rules' tests are beside the rules. The generated evenings share the steps in coordinator.tests, so a new kind of call is added there once. The page's tests are in site/src/app.tests and, by subject, in site/src/page_tests. A spec function, or a test's plain reading of a rule, has its own numbers and words on purpose. Don't merge it with the code that it checks, or one slip would change both.

The page uses Stet's look, icons, data tables, tabs, dialog, tooltips, shortcuts and list keys. The live log isn't a data table, since its rows are drawings in a fixed order. There are no toasts, since changes come every few seconds and are worth keeping in a list. The evening isn't in a `storage.slot`, since a slot follows the other tabs.
