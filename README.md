# Every Grate You Clear

This is a full-screen terminal game about where the rain goes. You're a hillside town's only street worker, a cloudburst is coming, and leaves are choking the drains. Your job is to keep the town's 17 cellars dry.

Raking every drain won't do it. Each grate that you clear empties its street into pipes that you can't see, and an overloaded pipe lifts a manhole farther down. So you learn the pipes by listening at their covers, and store the storm in parks and parking lots until they can take it.

    stet build
    tmp/main              # a random storm
    tmp/main --storm 5    # the same pipes and leaves each time

The game needs a UTF-8 terminal of at least 80 by 24. It looks best with 256 colors, though every mark can be seen with 16. With `NO_COLOR` set, a roof can't flash, so the `≈≈` on a doorstep is a house's only warning.

## A first try
Run `tmp/main --storm 1`, and press Enter to leave the briefing. You're the `@` on the top street. Press `a` to step left, next to the manhole cover `●1`, and the line under the town says:

    Manhole 1 is quiet. Press Space to listen.

Press Space. In this storm you're lucky, and while it's still only drizzling the two lines say:

    You listen. The pipe is 0% full, and runs 1 → culvert
    Found: the old culvert, at manhole 1!

The culvert is a big pipe that runs straight to the river. Press `1` to pump into it:

    You set the pump down, with its hose in manhole 1. Press 0 to lift it.

Play on from there, or press `q` twice to quit.

## Playing a storm
A storm takes about five minutes, and runs in real time. Time is counted in beats, about six to a second, and water in whole units. Hurrying or pausing doesn't change how a storm comes out.

1. **Listen** at the manhole covers during the opening drizzle. What you hear goes into the notebook, which is at the bottom of the panel beside the town.
2. **Store** the three cloudbursts. A sandbag in a lane, just below a gate (`==`), turns the water into that park or parking lot. Choke its drain with leaves to hold the water there.
3. **Rake** the grates in the dips, which have houses beside them. On a slope, water runs past a choked grate.
4. **Let the water down** a little between cloudbursts, and again when the rain has stopped. Whatever is still stored at 0:00 comes down all at once.
5. **Read the report,** which gives you up to five stars.

| Key | What it does |
|-|-|
| arrows or `w` `a` `s` `d` | Walk |
| Space | Rake an armful off a grate (`#a`), or listen at a manhole cover (`●1`) |
| `l` | Pile an armful of leaves back. Three choke a grate |
| `b` | Lay one of your four sandbags, or lift one |
| `1` to `9` | Set the pump down with its hose in that manhole, or move the hose |
| `0` | Lift the pump |
| `m` | Draw the pipes that you've found over the town. Arrows show which way they run |
| `f` | Let time fly |
| `p`, `?`, `q` | Pause, help, quit. During a storm `q` pauses first, and quits from the pause |
| `r`, `n` | After a storm, play it again or play the next one |

Listening notes where a pipe runs, which grates feed it, and its flow, which is the units that it carries in a beat. A cover that's rattling also gives clues to anyone nearby. Beside a grate you're told the most that it takes in a beat: 40 when it's clear, and 18, 7 and 0 as the leaves pile up.

A house is in danger once the water on its doorstep is level with the sill, at 200 units. The doorstep then shows `≈≈`, and the roof flashes. A sandbag on a doorstep shields that one cellar, until the water is deep enough to run over it. It also dams the street, which can flood someone else.

A pump or sandbag order that's refused takes no time. The reason stays under the town for about two seconds, even while you walk on.

## The culvert and the pump
In each storm, one of manholes 1 to 7 opens on the old culvert. It runs straight to the river, and carries 30 units a beat more than an ordinary pipe would there. It still fills, rattles and bursts like any other. Listen at its cover to find it. The news then announces it, and the notebook marks it `culvert`.

You have one pump. A manhole's number sets it down underfoot, anywhere but on a grate or a cover, with its hose in that manhole. The hose reaches 12 tiles from the pump, counting columns plus rows. While you're within a step of the pump, another number moves the hose, and `0` lifts it.

In each beat the pump moves up to 30 units from its own tile into that pipe, however full the pipe is. So stand it in a pond, and put the hose in the culvert: a small pipe soon bursts. It needs no tending, and leaves don't choke it.

The town shows it as `P3` when its hose is in manhole 3, and a line on the river says what it moved in the last beat, and where the hose was then. It's `℗3` on a sandbag, where little water gets to it.

## When a manhole bursts
For as long as a manhole is spouting, the news under the town tells you whose water it is, as far as you know:

    Manhole 3 burst! Fed by at least d e g and the pump.

It names the grates that took water in the last beat and send it through that manhole's pipe, directly or by way of the pipes above. It names the pump on the same terms.

It only knows what's in your notebook, so it leaves out a grate or the pump until you've found its whole way to that manhole. It says `at least` whether or not it has left anything out. With no grate it's `Fed by at least the pump.` With nothing to name, the line ends after `burst!` Go within 12 tiles of the burst for clues, and listen at the covers above it for the rest.

If several are bursting, it tells of the nearest, counting columns plus rows, and a tie goes to the lower number. It takes the whole line, even in the dry spell and after the sweep. Only the news of the culvert outranks it, for 30 beats.

## The sweep
The rain stops with about a minute left on the clock. Use that dry spell to let the stored water down, no faster than the pipes can take it.

At 0:00 comes the sweep. The day crew clears every grate and puts every sandbag and the pump back on the barrow, so whatever is still stored comes down at once. You can give no more orders, and you watch the water run at ten times the usual speed. `f`, `m`, `p`, `?` and `q` work as before.

The report comes when the water has stopped moving. It judges your cellars against the same storm with nobody at work, which has the same sweep, and puddles left on the streets cost nothing. It also says how much got into the cellars after the sweep, and how much you pumped. Only then does the notebook fill in, so that `m` shows where all the pipes ran.

## What's proved
The rules in this section are claims in the code, which `stet prove` shows to hold in every storm, whatever you do.

### The brief's three rules
- Every whole unit of rain that the weather has brought so far is on the streets, in the pipes, in a cellar or out to the river.
- A manhole bursts only when its pipe is overloaded, and only the excess comes out. A pipe's load is what it held, plus what ran in from its grates, the hose and the pipes above, less what it passed on. The excess lands on the cover's own tile, and no other water comes back up.
- The network never changes during a storm. Whatever keys are pressed, the report can't come and new pipes can't be laid until the storm has run to its last beat.

### The pipes, and what you know of them
- Every pipe leads to the river, with no loops.
- Whatever the notebook holds is true of the network. It starts each storm blank.
- Until the storm ends, the notebook loses nothing. It gains only what you can hear at the cover where you're listening, or what runs into a cover that's rattling or burst within 12 tiles. A rattle never gives it a pipe's flow or the culvert.
- Until the storm ends, the screen shows no pipe, flow or culvert that you haven't found. Apart from the notebook, all that it shows of the pipes is which covers rattle or burst, which grates are taking water, the totals on the panel, and how full the pipe is that you're listening to.

### The news of a burst
- Whenever a manhole is bursting, the nearest one is picked for the news, and a tie goes to the lower number.
- A grate or the pump is blamed only if it took water in the last beat, and the real pipes send that water through that manhole. So would any other pipes that agree with your notebook.
- The news line is never longer than the 79 characters that the screen has for it.

### The pump, the sandbags and your orders
- There's one pump, and only its own orders and the sweep move it. It's set down underfoot, never stands on a grate or a cover, and never has its hose more than 12 tiles away. You can't lift it or move the hose from more than a step away.
- In a beat, the pump takes what the grates have left on its own tile, up to 30 units, and all of that enters its hose's pipe. The report's total is the sum of what it moved.
- If the pump moved any water in the last beat, the manhole that's picked for the line on the river is the one that got it.
- The sandbags on the barrow and on the ground always come to four. While you have one left, no doorstep refuses it.
- An order that changes nothing takes no time.

### The cellars, and the end of a storm
- Whenever a cellar gains water, its house counts as in danger.
- A cellar never drains, and holds 500 units at most. The report counts just the water in the cellars, and gives five stars exactly when there's none. Its figure for after the sweep is what your cellars have gained since then.
- From the sweep on, every grate is clear, no sandbag or pump is out, nobody is listening, and an order changes nothing.
- The report is final: when it comes, any number of further beats would leave every tile, pipe and cellar, and the river, as they are. The storm ends with the first beat after the sweep that changes none of them.
- Once a storm's clock has started, you can only quit it from a pause, apart from by Ctrl-C.

## What's only tested
`stet test` checks the rest, on chosen storms and on generated ones.

- **The water.** Tests cover how hard it rains, how it runs over the streets, how much a grate takes, when a cover starts to rattle and when a cellar starts to fill. The proofs alone would allow water that never moves. It's also only tested that the water does come to rest, so that the storm ends, that pipes run downhill, that each carries something, and that each cover has its tile to itself.
- **A house's warnings.** It's tested that both are drawn for a house that's in danger, and that shallower water gives neither.
- **Distances.** It's tested that they count columns plus rows. The proofs about the hose's reach, the worker's reach, the clues and the nearest burst all take that on trust.
- **The culvert.** Tests check that each storm has just one, how often each manhole has it, and how it and the other pipes are sized.
- **The pump.** Tests check that each beat runs the pump that the worker set down, that a fair order isn't refused, that a park's wall stops the worker's reach, how long each order takes, and the wording of the line on the river. The proof also takes on trust which tiles are grates and covers.
- **The notebook.** Tests check how often a rattle gives a clue, and that a running grate does get heard.
- **The news.** The proofs alone would allow the news of a burst to name nothing. Tests check that it names everything that the notebook could blame, how the blame is put into words, and when it takes the line from other news. They also check that the news of the culvert stays up for its 30 beats.
- **The report.** The figures for the storm with nobody at work are only tested, and so are the verdicts below five stars.
- **The screen and the keys.** Tests check what each key does, how fast the storm runs, that speed and pauses don't change its result, and that what's drawn is right, including how much is stored. They also check how long a refusal stays up, and that no mark has its background's color, with 16 colors or 256. The proof about hidden pipes stops at the 80 by 24 picture, before it's put on the terminal.
- **The balance.** Scripted players show, on average over 100 storms, that storing the rain and letting it down lets in at most half as much as raking everything, and at most two thirds as much as never letting it down. They also show that knowing the pipes pays. The player who listens for the culvert and pumps into it lets in at most three quarters as much as one who guesses the manhole, and at most two thirds as much as one who never pumps. The measured figures are in src/balance.tests. Even without the pump, every cellar can be kept dry in a few storms, such as 286 and 726.

The proofs don't rule out a crash or a hang. Indexes and arithmetic that the compiler can't prove safe are checked at run time, and so is the rule that a busy worker takes no order.

## The code
| In src/ | What it has |
|-|-|
| town, network, weather | The map, the hidden pipes and the rain |
| flood | Where all the water is, and how it runs or is pumped |
| shift, notebook, report | The worker's storm and its sweep, what they've found, and the verdict |
| blame | Which burst the news tells of, and what's known to feed it |
| app, view, main | Pausing, queued orders and the last refusal, the keys, and the terminal |
| scene, pipe_map, panel, cards, words, palette | Drawing |

A module's tests are beside it, in the .tests file of the same name. The tests that press keys and read the screen are in src/screen/, with a file for each topic, and player.tests there has their helpers. src/playing.tests has the helpers that play a storm without a screen.
