# Reviews

## 2027-01-09, at 6b8e13d
Two small bugs, both in what the screen says about the pump. I found none in the water, the notebook or the score.

### Bugs
1. **A refused pump order doesn't say why if another order is waiting behind it.**
   - Input: `tmp/main --storm 2`, and Enter. Press `b`, `7` and `d` about an eighth of a second apart, so that the last two wait for the sandbag. `1`, `7` and `d`, 0.3 seconds apart, do the same.
   - Right answer: I'm told `Manhole 7 is 26 tiles from the pump, and the hose only reaches 12.`, as I am without the `d`. NOTES.md says that a pump order that's refused says why.
   - What it did: the line went from `You lay a sandbag…` straight to `Ridge Road.` The reason was never sent to the terminal, and the worker walked off with the pump still on the barrow.
2. **Just after the hose is moved, the line on the river names the wrong manhole.**
   - Input: `tmp/main --storm 2`, and Enter. Send 64 `f`s and then `dfdf1ff2p`, all at once. That pumps into manhole 1, moves the hose to 2, and pauses.
   - Right answer: `Pumping  3 a beat into manhole 1`, which is what it shows without the `2`. NOTES.md says that the line gives what the pump moved in the last beat, and into which manhole.
   - What it did: `Pumping  3 a beat into manhole 2`, though nothing had gone into 2. That lasts for one beat, or for as long as the game is paused.

### For the owner to decide
- **The news of a burst leaves out grates, and doesn't say that it has.** This is the open question in NOTES.md. The ticket asks for every grate, and the line names only those in the notebook. A short list reads just like a whole one, so it can send me to choke the wrong grates. In storm 64, press nothing. After beat 305 the line is `Manhole 3 has burst! Fed by d e.` Those two took 12 units, and grate f, which isn't named, sent 19. For a worker who never moves, in storms 0 to 99, the line leaves something out in 91% of bursting beats, and nearly always names nothing. For one who wanders at random, it's 55%.

### What I tried
- 2,000 storms of random orders, drawing every seventh beat, with the map on and off. There was no panic, no grate was blamed wrongly, and the line about the worker always fitted.
- Six of the scripted players in each of storms 0 to 9,999. Every storm ended, the longest after 3,876 beats. Rules 7 and 11 hold in each thousand, and README.md's figures for storms 0 to 99 are right.
- The built program in a terminal: a whole storm and its report, a held key (the clock keeps time), windows from 1 by 1 to 400 by 150, stray keys, Ctrl-Z and `fg`, Ctrl-C, `q` from the help page, `n` after the highest storm, bad arguments, and no terminal.
- Sandbags on both sides of a park's wall. They can lie side by side there, though NOTES.md says that two never do. It does no harm.

## 2027-01-09, at f3ab919
One more small bug, in the warning that a house is flooding. The code hasn't changed since the review above, so its two bugs still stand.

### Bugs
1. **Water gets into a cellar while its doorstep is drawn as safe, and its roof doesn't flash.**
   - Input: `tmp/main --storm 84`, and Enter. Send 232 `f`s, and watch the last house on the right of Chapel Street from 1:23 to 1:05 (beats 1,184 to 1,295).
   - Right answer: while water gets in, the doorstep shows `≈≈`, which the briefing calls "too deep for doors", and the roof flashes red, as other flooding houses' roofs do.
   - What it did: the cellar took 124 units, a quarter of what it holds. All that time the doorstep showed `~~` and the roof never flashed. The cellar's gauge and the panel were right, and the next tile along did show `≈≈`.
   - How often: with nobody at work in storms 0 to 199, 14% of the water in the cellars gets in during beats with neither warning. In 17 of those storms, some cellar gets wet and never has either.

### For the owner to decide
- **With 16 colors, the slopes and the parks' walls can't be seen.** Run `TERM=xterm tmp/main` with COLORTERM unset, or use `screen` or `linux`. The arrows on dry streets and lanes are sent as gray on the same gray, and the parks' walls as green on the same green. So nothing shows which way a street falls until water runs on it. With `NO_COLOR=1` they're plain text. README.md says only that the game looks best with 256 colors.

### What I tried
- Each house's warnings against its cellar, beat by beat, for three scripted players in 200 storms.
- Every direction from every open tile. A missed turn always steps toward an opening. At Market parking lot's gate, down steps back out to the lane, though at the other four gates it steps inside. NOTES.md allows that.
- Each park and lot, dammed and filled until it overflows, in a drizzle. No cellar got wet. Market parking lot and Bowling Green hold less than the others, and spill into the street and not over the sandbag.
- The built program: SIGTERM, SIGHUP, SIGINT and SIGQUIT (each puts the terminal back), closing the terminal, six settings of TERM, LANG and NO_COLOR, pasted text, application-mode arrows, keys pressed in a pause or a small window, and 25 storms in a row (memory stays under 4 MB). Caps Lock turns `d` off.
