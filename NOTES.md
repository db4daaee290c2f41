# Notes

## Open questions
None.

## Rules that must always hold
1. **No rain goes missing, and none appears.** Every whole unit that has fallen is on the streets, in the pipes, in a cellar or out to the river.
2. **A manhole bursts only when its pipe is overloaded,** and only the excess comes out.
3. **The hidden network never changes during a storm,** whatever I do.
4. **Every pipe leads down to the river.** There are no loops and no dead ends.
5. **My notebook never lies,** and until the storm is over the screen shows no pipe that I haven't found.
6. **I have the same few sandbags all storm.** None is lost or made.
7. **Letting down pays.** On average, storing the storm and letting it down lets in at most half as much as raking every grate, and at most two thirds as much as storing it and never letting it down. It also beats staying in bed. This needn't hold in each storm. Five stars must be possible in some storm, but needn't be in every one.
8. **The report is final.** When it comes, no more water would move, however long I waited.
9. **There's one pump,** on the barrow or on the ground. It takes water only from its own tile, 30 units a beat at most, and all of that enters its hose's pipe in the same beat.
10. **The screen shows neither the culvert nor a pipe's figure before I've found it.**
11. **Knowing the pipes pays.** On average, listening for the culvert and pumping into it lets in at most three quarters as much as guessing the manhole, and at most two thirds as much as never pumping.
12. **The news never blames a grate or the pump wrongly.** Whatever it names took water in the last beat, and sends it through the burst manhole's pipe.
13. **The news line always fits the screen.**
14. **Water never gets into a cellar without that house's warnings.** Its doorstep shows `≈≈`, and its roof flashes, exactly while the water there is level with the sill (200 units) or higher, even if the cellar is full. Only the worker, a sandbag or the pump may cover the doorstep.
15. **No mark is drawn in its own background's color,** with 16 colors or 256.
16. **The news names only what my notebook can trace** the whole way to the burst manhole. It says `at least`, whether or not anything is left out.
17. **The line on the river never credits water to a manhole that didn't get it.**

Rules 1 to 6, 9, 10 and 12 to 17 hold through the dry spell and the sweep as well.

## Other rules
- The town and the rain are the same in every storm. The storm's number decides the pipes, the culvert and where leaves fall, and nothing that the worker does changes any of them.
- Each of manholes 1 to 7 has the culvert about equally often. It's fed, fills, rattles and bursts like any pipe.
- A pipe is sized for the streets that drain through it, so those above the culvert count for no pipe below it. The culvert carries 30 units a beat more than a fair pipe would there.
- Only listening at its cover, or the storm's end, reveals the culvert or a pipe's flow. A rattle never does. The panel's totals stay true, though, so they can hint at where pumped water is going.
- While the pump is out, a line on the river says what it moved in the last beat, and which manhole its hose was in then. The pump's own mark follows the hose at once. A pump that has just been set down shows 0 and its hose's manhole.
- The news of the culvert stays up for at least 30 beats. What else is found in that time goes only into the notebook, and no burst is told of until the 30 are up.
- The news of a burst goes by where the hose was during the last beat. Moving the hose or lifting the pump changes it only after the next beat.
- The rain stops at beat 1,300, and the shift lasts 1,700 beats. Leaves fall throughout it, and none falls afterward.
- The sweep comes straight after the 1,700th beat. It also ends any listening and drops the orders that are waiting.
- The storm is over after the first beat, following the sweep, that leaves every tile, pipe and cellar, and the river, as it found them. Until then it's under way, and the notebook doesn't fill in.
- A storm is judged by its cellars, against the same storm with nobody at work, which has the same ending.
- From the end of the rain, the last finding shares its line under the town with advice on what to do, unless the news of a burst has taken the line. After the sweep, the key help leaves out the worker's keys.
- Grass soaks up nothing. Parks and parking lots count as streets.
- The storm runs in real time, at ten times the usual speed after the sweep, and neither speed nor pausing changes its result. It waits during a pause, on the help page, and while the window is too small.
- The worker reaches grates, covers, sandbags and the pump from one step away, but not over a park's wall.
- Wading through more than 200 units of water takes twice as long as walking. That's also where a street shows `≈≈`, away from the doorsteps.
- A turn that misses a lane or a gate by one tile steps toward it.
- Up to three orders wait while the worker is busy, and any more are dropped. So is a step that would wait right behind one in the same direction, since it can't be told from a held key.
- Listening goes on until the worker is told to do something else, and another Space takes no time. A grate that's choked or dry can't be heard.
- A rattling or burst cover within 12 tiles gives away one thing that runs into it about every six beats, even after the sweep.
- `b` lifts a sandbag that's within reach rather than lay another, so two never lie side by side.
- No pipe line hides a house, its doorstep's `≈≈` or a street's name, no spray hides a cellar's level, and no water hides a gate.
- A sandbag can't go on a grate or a cover, and water that's deep enough runs over one.
- Setting the pump down or moving its hose takes 6 beats, and lifting it takes 3. Like any order, each takes effect as it begins.
- The hose reaches 12 tiles from the pump, wherever the worker stands, counting columns plus rows, over walls and gardens.
- The pump can't stand on a grate or a cover. It may share a sandbag's tile, and blocks neither the worker nor the water.
- A pump order that's refused says why and takes no time, but still ends any listening.
- The reason for a refused pump or sandbag order stays on the line about the worker for 12 beats, while other orders go on. Only a newer such refusal, an order for the same tool that works, or the sweep replaces it sooner. After that the line tells of the last order. A new storm starts with no refusal.
- In each beat the pump runs after the grates swallow and before the pipes carry. Leaves don't affect it, and the storm with nobody at work doesn't use it.
- A cellar holds 500 units, and never drains. The river wall keeps the streets from draining except by the pipes.
- The puddles that are left when the water has stopped cost nothing.
- Playing a storm again starts with a blank notebook. Nothing is saved.
