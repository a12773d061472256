# Reviews

## 2027-01-07, second review, at ebaadb6

I found one bug. The four questions in the review below are still open.

### Bug: a player who is just being added can cancel a hole that the team then sees
**Input.** Ann coaches a booked game in cottage 1, and Bo has booked the leak's spot for hour 24. Each
sync of the disk takes 0.2 s. Three requests are sent, and none waits for the one before:
1. 0.3 s before hour 24, Ann adds Dee: `POST /games/:id/players`.
2. 0.2 s before it, Dee cancels the booking: `DELETE /games/:id/bookings/:spot`.
3. 0.05 s into hour 24, Bo asks for the notebook.

**The right answer.** Either the cancellation stands and Bo sees no hole, or it's refused and the
hole is billed. NOTES.md says that the notebook waits for any cancellation or verdict that's being
saved, "so that nobody is shown a hole that then isn't cut". Rules 5 and 14 say that every hole is
billed, and that a booking tells nothing until it's cut.

**What it did.** Bo's notebook had a `cut_hole` at hour 24, with `"dripping":"bathroom-cavity-cold"`.
Dee got 204, and the next notebook had a `cancelled_hole` and no cut. Bo named that pipe. The report
had no holes, £0 for them and no points lost to demolition, and he scored 956. The same happens if
Dee gives a verdict in step 2: the notebook shows a hole that isn't in the report.

**How likely.** It's rare, since the coach has to add a player within about two syncs of a call. But
it needs no slow disk. With the ordinary clock and disk, and the requests about a millisecond apart,
11 of 142 games showed a hole that was then cancelled. With Dee added beforehand, none of 48 did.

### For the owner to decide
1. **A game that's started while the clock is fast stands still once it's put right.** I started one
   with the clock 20 days fast, and then corrected it. Eight days later the game was still at hour 0,
   and its booking for hour 24 was still waiting. The coach has to see that and start another game.
   README.md says that the clock is trusted, but doesn't give this case. Is that acceptable?

### What I tried
All of it ran on the committed build. A wrapper moved its clock, and slowed or failed its syncs.
- **What the last review left unsettled.** A save that outlasts its request lets no look through.
  With syncs of 5 to 100 s, a look waited for the cancellation or verdict, or got 504 after 30 s. It
  also waited when the canceller had hung up.
- **A failing disk.** A cancellation whose sync failed got 503 `unsure`. The hole was cut and billed,
  and stayed cut after a kill. Writes came back by themselves once the disk did.
- **Upgrades.** I played 40 games on each of a6e0176, efbede6 and a866221, and opened their data with
  this build. Plans, sketches, teams, notebooks, reports and retries by key were the same. Lists and
  overviews differed only as later tickets asked.
- **Houses.** In 9,006 houses, the sketch's rooms, slopes and pipes matched the plan. Each branch was
  unbroken, and each pipe had its own service's and storey's valves.
- **Real hours.** Bookings on both sides of hours 19, 139 and 168, and the list's order after the
  clock went back 20 days and the server restarted.
- **Size.** 200 booked manors, which a scratch build had filled with about 4,200 moves each, were
  listed in 0.3 s with their reports' scores. 150 looks at one of them at once all came back in 0.6 s.
- **Accounts.** Three players of all 200 deleted their accounts, and I killed the server. They were
  off every team 2.5 s after the restart, and no score changed. Adding 40 people to teams as they
  deleted their accounts left none behind. 30 wrong passwords didn't lock the real player out.
- **Paging during changes.** Deleting the games on both sides of `next`, and starting another, lost
  and repeated nothing.
- **Rehearsing.** A trainee can play the coach's house from a second account. After 3,000 such games,
  the free readings at hour 0 put the first hole at the source in 63 of 200 games in a cottage, and
  86 of 200 in a manor. That's inspecting the house, so it breaks no rule.

## 2027-01-07, at aef4dc2

I found no bug.

### For the owner to decide
Each of these follows from a rule or a gap that README.md or NOTES.md names. I saw each one happen.
1. **A trainee can take their name off a bad mark.** Bo named the wrong pipe, scored 221 and left the
   finished game. Ann's list then had that score with no players. Neither the report nor the notebook
   says who gave a verdict. The ticket asks for the players as they are now. Should a player be able
   to leave a game that's over?
2. **A stranger can put marks in a coach's list.** Eve joined, started a game, added Ann and Bo, and
   closed it. It came first in Ann's list, with Bo's name and a score of 215. An entry doesn't say who
   coaches it, so the only sign was Ann's own name among its players. In 17 s, 250 accounts also put
   50,000 games ahead of Ann's own. Should the list show the coach, or be narrowed to one?
3. **Setting the clock back can give a free hole.** In a booked game, Bo saw the drip in the notebook
   10 s into hour 24. The clock went back 30 s, and he cancelled that booking and named the pipe. His
   bill had £0 for holes, and he lost no points to demolition. Should a cut that's been seen stand?
4. **A reply's timing hints at the fault.** Over 30 manors, with 300 local requests each, the
   notebook's time followed the leak's age with a correlation of 0.999. You've accepted this before.

### What I tried
- **Whole weeks.** 200 random games of all three styles and both kinds, with 12,483 notes, on a copy
  whose only change was an hour of 0.2 s. Every reading, stain, booking, path, water total, bill and
  score matched a separate model, whose rates I took from the code.
- **The list.** Those games by each `leak` at eight limits, for a coach and a player, after a kill.
  The order, pages and scores were right. A `from` that isn't a cursor gets the first page.
- **Callers.** A game's routes as a stranger and in the wrong role, repeats by key, and deleting an
  account and reusing its name. A removed player's retry showed only its old reply.
- **Races.** Cuts, bookings, verdicts against closings, and the team's last place. In 400 short-hour
  games, a client cancelled just before a call and hung up, and none saw a hole that wasn't then cut.
- **Input.** 29 odd names, bad bodies, queries and house numbers, and README.md's examples.
- **Size.** 24 games at the limits on readings and shuttings were listed in 14 ms. With 50,000 games
  in a list, `?leak=` took 40 ms and a restart 1 s.
- **The data.** A kill during writes lost no acknowledged move, a linked folder worked, and a second
  server was refused. A journal that's cut short after a clean stop is refused. After a kill, the
  store logs the torn end and starts with what's left.
- **Not settled.** Whether a save that outlasts its request can let a look at a cancelled hole
  through. On a simulated disk that took 45 s, the look got no reply at all.

### What's called proved
In a copy, five slips together passed `stet prove`: a wrong `runs_to` in the plan, a price of £0 in
the report's `holes`, the two amounts in `bill_so_far` swapped, a 30-minute hour, and the faulty
pipe's number as a reading in the notebook. README.md now says plainly that those are only tested.
