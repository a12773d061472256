# Reviews

## 2027-01-07, at aef4dc2

I found no bug.

### For the owner to decide
Each of these follows from a rule or a gap that README.md or NOTES.md names. I saw each one happen.
1. **A trainee can take their name off a bad mark.** Bo named the wrong pipe, scored 221 and left the
   finished game. Ann's list then had that score with no players. Neither the report nor the notebook
   says who gave a verdict. The ticket asks for the players as they are now. Should a player be able
   to leave a game that's over?
2. **A stranger can put marks in a coach's list.** Eve joined, started a game, added Ann and Bo, and
   closed it. It came first in Ann's list, with Bo's name and a score of 215. An entry doesn't say who
   coaches it, so the only sign was Ann's own name among its players. In 17 s, 250 accounts also put
   50,000 games ahead of Ann's own. Should the list show the coach, or be narrowed to one?
3. **Setting the clock back can give a free hole.** In a booked game, Bo saw the drip in the notebook
   10 s into hour 24. The clock went back 30 s, and he cancelled that booking and named the pipe. His
   bill had £0 for holes, and he lost no points to demolition. Should a cut that's been seen stand?
4. **A reply's timing hints at the fault.** Over 30 manors, with 300 local requests each, the
   notebook's time followed the leak's age with a correlation of 0.999. You've accepted this before.

### What I tried
- **Whole weeks.** 200 random games of all three styles and both kinds, with 12,483 notes, on a copy
  whose only change was an hour of 0.2 s. Every reading, stain, booking, path, water total, bill and
  score matched a separate model, whose rates I took from the code.
- **The list.** Those games by each `leak` at eight limits, for a coach and a player, after a kill.
  The order, pages and scores were right. A `from` that isn't a cursor gets the first page.
- **Callers.** A game's routes as a stranger and in the wrong role, repeats by key, and deleting an
  account and reusing its name. A removed player's retry showed only its old reply.
- **Races.** Cuts, bookings, verdicts against closings, and the team's last place. In 400 short-hour
  games, a client cancelled just before a call and hung up, and none saw a hole that wasn't then cut.
- **Input.** 29 odd names, bad bodies, queries and house numbers, and README.md's examples.
- **Size.** 24 games at the limits on readings and shuttings were listed in 14 ms. With 50,000 games
  in a list, `?leak=` took 40 ms and a restart 1 s.
- **The data.** A kill during writes lost no acknowledged move, a linked folder worked, and a second
  server was refused. A journal that's cut short after a clean stop is refused. After a kill, the
  store logs the torn end and starts with what's left.
- **Not settled.** Whether a save that outlasts its request can let a look at a cancelled hole
  through. On a simulated disk that took 45 s, the look got no reply at all.

### What's called proved
In a copy, five slips together passed `stet prove`: a wrong `runs_to` in the plan, a price of £0 in
the report's `holes`, the two amounts in `bill_so_far` swapped, a 30-minute hour, and the faulty
pipe's number as a reading in the notebook. README.md now says plainly that those are only tested.
