# Notes

## Open questions
- SPEC.md lists four places for rain, and none is the ground. So parks soak up nothing, and water in a park or a parking lot counts as on the streets. Should grass take some?
- SPEC.md doesn't say how a storm is won. Here it ends at a set time, and is judged by the water in cellars, against the same storm with nobody at work.

## Rules that must always hold
1. **No rain goes missing, and none appears.** Every whole unit that has fallen is on the streets, in the pipes, in a cellar or out to the river.
2. **A manhole bursts only when its pipe is overloaded,** and only the excess comes out.
3. **The hidden network never changes during a storm,** whatever I do.
4. **Every pipe leads down to the river.** There are no loops and no dead ends.
5. **My notebook never lies,** and the screen shows no pipe that I haven't found.
6. **I have the same few sandbags all storm.** None is lost or made.
7. **Thinking pays.** Storing the storm beats raking every grate, and beats staying in bed.
