# Notes

## Rules that must always hold
1. **No rain goes missing, and none appears.** Every whole unit that has fallen is on the streets, in the pipes, in a cellar or out to the river.
2. **A manhole bursts only when its pipe is overloaded,** and only the excess comes out.
3. **The hidden network never changes during a storm,** whatever I do.
4. **Every pipe leads down to the river.** There are no loops and no dead ends.
5. **My notebook never lies,** and until the storm is over the screen shows no pipe, no pipe's figure and no culvert that I haven't found.
6. **I have the same few sandbags all storm.** None is lost or made.
7. **There's one pump,** on the barrow or on the ground. It takes water only from its own tile, 30 units a beat at most, and all of that enters its hose's pipe in the same beat. The line on the river never credits that water to a manhole that didn't get it.
8. **The report is final.** When it comes, no more water would move, however long I waited.
9. **Letting down pays.** On average, storing the storm and letting it down lets in at most half as much as raking every grate, and at most two thirds as much as storing it and never letting it down. It also beats staying in bed. This needn't hold in each storm. Five stars must be possible in some storm, but needn't be in every one.
10. **Knowing the pipes pays.** On average, listening for the culvert and pumping into it lets in at most three quarters as much as guessing the manhole, and at most two thirds as much as never pumping.
11. **The news never blames a grate or the pump wrongly.** Whatever it names took water in the last beat, and my notebook can trace that water the whole way through the burst manhole's pipe. It says `at least`, whether or not anything is left out.
12. **The news line always fits the screen.**
13. **Water never gets into a cellar without that house's warnings.** Its doorstep shows `≈≈`, and its roof flashes, exactly while the water there is level with the sill (200 units) or higher, even if the cellar is full. Only the worker, a sandbag or the pump may cover the doorstep.
14. **No mark is drawn in its own background's color,** with 16 colors or 256.

## Other rules
### The storm
- The town and the rain are the same in every storm. The storm's number decides the pipes, the culvert and where leaves fall, and nothing that the worker does changes any of them.
- The rain stops at beat 1,300, and the sweep comes straight after beat 1,700. Leaves fall until the sweep, and none falls afterward.
- The storm waits during a pause, on the help page, and while the window is too small.
- Nothing is saved.

### The water
- Grass soaks up nothing, and parks and parking lots count as streets. The river wall keeps the streets from draining except by the pipes.
- Each of manholes 1 to 7 has the culvert about equally often.
- A pipe is sized for the streets that drain through it, so those above the culvert count for no pipe below it.
- In each beat the pump runs after the grates swallow and before the pipes carry.

### The worker
- The worker reaches grates, covers, sandbags and the pump from one step away, but not over the wall of a park or a parking lot.
- Wading through more than 200 units of water takes twice as long as walking.
- A turn that misses a lane or a gate by one tile steps toward it.
- An order takes effect as it begins. Setting the pump down or moving its hose takes 6 beats, and lifting it takes 3.
- Up to three orders wait while the worker is busy, and any more are dropped. So is a step that would wait right behind one in the same direction, since it can't be told from a held key. The sweep drops them all.
- `b` lifts a sandbag that's within reach rather than lay another, so two can lie side by side only across a park's or a parking lot's wall.
- A sandbag can't go on a grate or a cover.
- The hose reaches over walls and gardens, and the pump blocks neither the worker nor the water.

### Finding the pipes
- Listening goes on until any other order, even one that's refused, and another Space takes no time. A grate that's choked or dry can't be heard.
- A rattling or burst cover within 12 tiles gives away one thing that runs into it about every six beats, even after the sweep.
- What else is found during the 30 beats of the culvert's news goes only into the notebook.

### The screen
- The reason for a refused pump or sandbag order stays on the line about the worker for 12 beats, while other orders go on. Only a newer such refusal, an order for the same tool that works, or the sweep replaces it sooner. After that the line tells of the last order. A new storm starts with no refusal.
- The news of a burst goes by where the hose was during the last beat, but the pump's own mark follows the hose at once. For a pump that has just been set down, the line on the river shows 0 and its hose's manhole.
- From the end of the rain, the last finding shares its line under the town with advice on what to do. After the sweep, the key help leaves out the worker's keys.
- Away from the doorsteps, a street shows `≈≈` only above 200 units, where the worker has to wade.
- No pipe line hides a house, its doorstep's `≈≈` or a street's name, no spray hides a cellar's level, and no water hides a gate.
