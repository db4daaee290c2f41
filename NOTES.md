# Notes

## Open questions
- Should knowing the pipes pay? SPEC.md is built around finding them, but no script so far gains by it. In src/balance.tests, `trickle` never looks at a pipe, and lets a mean of 662 units into cellars over storms 0 to 999, against 676 for `peek_at_flows`. It gains little by also choking each grate whose true route has a rattling cover (654), and nothing by choking those with a narrow pipe below (670).
- SPEC.md lists four places for rain, and none is the ground. So parks soak up nothing, and water in a park or a parking lot counts as on the streets. Should grass take some?
- SPEC.md doesn't say how a storm is won. Here it ends at a set time, and is judged by the water in cellars, against the same storm with nobody at work.
- Should stored water have to be let down? SPEC.md stores it "until the pipes can take it", but here it's free to keep. `trickle` ends with about 30% of the rain still above ground. In 5 of storms 0 to 999 it's still getting into a cellar when the report comes, by 1,000 more units in storm 938. The alternative is to run on until the water has settled, or to score what's left.
- Does rule 7 have to hold in every storm? It holds on average by a wide margin, but in storms 0 to 999, `store` does worse than raking everything in 5, and `trickle` in 1 (storm 223). In about five storms of six, no script that was tried keeps every cellar dry. Should each storm have a perfect finish?

## Rules that must always hold
1. **No rain goes missing, and none appears.** Every whole unit that has fallen is on the streets, in the pipes, in a cellar or out to the river.
2. **A manhole bursts only when its pipe is overloaded,** and only the excess comes out.
3. **The hidden network never changes during a storm,** whatever I do.
4. **Every pipe leads down to the river.** There are no loops and no dead ends.
5. **My notebook never lies,** and until the storm is over the screen shows no pipe that I haven't found.
6. **I have the same few sandbags all storm.** None is lost or made.
7. **Thinking pays.** Storing the storm beats raking every grate, and beats staying in bed.

## Other rules
- The town and the rain are the same in every storm. The storm's number decides the pipes and where leaves fall, and nothing that the worker does changes either.
- The storm runs in real time. It waits during a pause, on the help page, and while the window is too small.
- The worker reaches grates, covers and sandbags from one step away, but not over a park's wall.
- Wading through water that's deep enough to get in at a door takes twice as long as walking.
- A turn that misses a lane or a gate by one tile steps toward it.
- Up to three orders wait while the worker is busy, and any more are dropped. So is a step that would wait right behind one in the same direction, since it can't be told from a held key.
- Listening goes on until the worker is told to do something else, and another Space takes no time. A grate that's choked or dry can't be heard.
- A rattling or burst cover within 12 tiles gives away one thing that runs into it about once a second.
- `b` lifts a sandbag that's within reach rather than lay another, so two never lie side by side.
- A sandbag can't go on a grate or a cover, and water that's deep enough runs over one.
- A cellar holds 500 units, and never drains. The river wall keeps the streets from draining except by the pipes.
- Water left in a park or on a street when the storm ends costs nothing.
- Playing a storm again starts with a blank notebook. Nothing is saved.
