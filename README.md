# Download It or Rebuild It

Many of a game's files are derived from smaller ones, as a collision hull is from a model. A workstation that needs such a file can download it, or download its inputs and build it. This TCP server decides which is quicker for each file, so that the workstation's link and all of its cores are busy together.

The workstation says what it holds, what it wants and how fast it is. The server then sends it checked pieces of some files and orders to build the rest. If a build is slow or comes out wrong, the server makes a new plan, until every file is there.

## Recipes
You give the server a folder of files, and a file of *recipes* that say how the derived ones are made. This recipe says that the tool `hull` makes car.hull from car.obj in 300 ms:

    car.hull hull 300 car.obj

Each line is `OUTPUT TOOL WORK INPUT...`, and a line that begins with `#` is a comment. WORK is how many milliseconds the build takes on a reference machine of your choice, up to a day. An input can be another recipe's output. A name is a relative path of up to 255 bytes, with no spaces, colons or backslashes.

The server never runs a recipe itself. So its folder has to hold every file that the recipes name, derived ones too, and not as symbolic links. Nothing else in it is served. The server reads them all at the start, so restart it to publish a change. It takes up to 100,000 files, 1,000,000 inputs and 1 TiB. If it can't start, it says why on standard error, and exits with 2 for a bad option or 1 for anything else.

## Try it
Run these commands in the project's folder. They publish the three hulls in example/recipes.txt, and have the example workstation fetch them into tmp/mine. You need Python 3.10 or later.

    stet build
    mkdir -p tmp/published
    for name in car rock tree; do
      echo $name > tmp/published/$name.obj
      example/tools/hull tmp/published/$name.hull tmp/published/$name.obj
    done
    tmp/main --listen 127.0.0.1:7070 --files tmp/published --recipes example/recipes.txt &
    sleep 1
    example/workstation.py --link 10000000 --tools example/tools 127.0.0.1:7070 tmp/mine car.hull rock.hull tree.hull
    kill $!

The workstation prints what the server tells it, from `plan 601 1200 3 2` to `done`. That plan takes 601 ms, where downloading the three hulls would take 1200 ms. It downloads three files, which are two models and a hull, and builds the other two hulls. If you remove tmp/mine and add `--cores 4`, the workstation runs up to four tools at once, and the plan is `plan 301 1200 3 3`.

## The example workstation
example/workstation.py is a whole client, for you to use or copy. It runs a tool as `TOOLS/NAME OUTPUT INPUT...`, and keeps a file in the folder's .unverified/ until the server has verified it.

It only replaces the files that you ask for. It can't tell an edited file from an old one, so **an old input is only updated by asking for it.** Until then, a build that needs it uses a published copy, which is discarded at `done`. An input that you lacked stays.

Runs in one folder take turns. A later one says on standard error that it's waiting, and begins once the earlier has ended. One that's killed holds up nothing, and its downloads resume. Its tools may run on, but they can't change a file that a later run puts in place.

## The protocol
Each message is a line of words. A checksum (SUM) is SHA-256 in hex. Files are sent in pieces of 65,536 bytes, and an empty file has one empty piece.

The workstation begins with these, in any order until `start`:

| It sends | Meaning |
|-|-|
| `link BYTES_PER_SECOND` | Its link speed, from 10,000 to 10^12. Required. |
| `speed PERCENT` | How quickly one core builds, up to 1,000,000, where 100 is the reference machine. With 0, the default, it only downloads. |
| `cores N` | How many builds it runs at once, from 1, the default, to 256. |
| `have NAME SUM` | It holds this file. An unknown or out-of-date file is ignored. |
| `part NAME OFFSET SUM` | It holds this piece of an unfinished download. List a file's pieces in order, from 0. |
| `want NAME` | It needs this file. |
| `stat NAME` | The server answers `file NAME SIZE SUM`. |
| `start` | The session begins. |

From then on it follows the server, and keeps reading while it builds. A file stays out of its real place until `complete` or `accept`.

| The server sends | The workstation |
|-|-|
| `plan MS DOWNLOAD_ONLY_MS DOWNLOADS BUILDS` | Needn't act. These are the estimated time left, the time to download what it still wants, and the numbers of files in the plan. |
| `added NAME` | Needn't act. It answers a `want` that came after `start`. |
| `piece NAME OFFSET SIZE SUM`, then SIZE bytes | Saves the piece, and answers `got NAME OFFSET SUM` with the checksum of what it saved. It answers every piece, in order. |
| `complete NAME SIZE SUM` | Cuts the download to SIZE, and puts it in place. |
| `build NAME TOOL INPUT...` | Queues the build, and starts it in its turn, as soon as fewer than N are running. When it ends, it sends `built NAME SUM MILLISECONDS` or `failed NAME`. Builds may be reported in any order. |
| `accept NAME` | Puts the built file in place. |
| `reject NAME` | Discards the built file. |
| `cancel NAME` | Stops or drops that build. A report that's already on its way is ignored. |
| `done` | Has every file that it asked for, and can discard anything unfinished. |
| `error REASON [NAME]` | Is disconnected. |

It may send `link`, `speed` or `cores` again at any time, to get a new plan. Lowering `cores` stops no running build, though the new plan may cancel some.

It may also send `want NAME` at any time. Each is answered with `added NAME`, in the order sent, and from then on the file is wanted like any other. If `done` comes first, it was too late, and has to ask in a new session. If the file is already wanted or verified, nothing else happens. Otherwise a new plan follows, for the old and new files together, and several such lines may share one. The new file gets no special priority. The `have` and `part` lines still count, as does all that has arrived since, and builds that were ordered carry on unless the new plan does better without them. `have`, `part` and `stat` are `bad_line` after `start`.

| Reason | Meaning |
|-|-|
| `bad_line`, `no_link_speed`, `unknown_file NAME` | The line or the request was wrong. |
| `unexpected` | It answered a piece out of turn, or reported a build that wasn't ordered. |
| `damaged NAME` | The same piece of a wanted file arrived damaged five times. |
| `unavailable NAME` | The server's own copy of a wanted file has changed or can't be read. |
| `silent` | It sent nothing for a minute, before `start` or with a piece to answer. Nothing that the server sends restarts that minute. With no piece to answer, it may be silent for as long as it builds. |
| `busy`, `stopping` | Connect again later, and carry on with `have` and `part`. |

If a file that isn't wanted is damaged or unavailable in those ways, it's *given up*, and the session goes on under a new plan. For the rest of that session the file is neither sent nor built, and nothing is built from it. Its pieces that are on their way are answered as usual, and never complete it. A `want` for it gets `added`, and then the `damaged` or `unavailable` that it was spared. The server logs a changed or unreadable file either way.

## Limits
**Trust**
- There's no sign-in or encryption. Anyone who can reach the port can fetch every published file, so listen only on a network that you trust.
- The server believes a workstation's checksums. One that lies spoils only its own files.

**Plans**
- The search for a plan is stopped after five seconds of processor time. The plan is then to download everything, which cancels the ordered builds, even after a `want`. Deep catalogs, such as 300 layers of 300 files, can reach that limit, and the workstation isn't told.
- Estimates leave out round trips, and the time that an order waits behind pieces. So a chain of short builds beside a download can take longer than downloading would: one of 100 was estimated at 10 s and took 17 s.
- Estimates also leave out the protocol's own lines. A plan can run more than a tenth over if its files are under 2,000 bytes, or its orders alone would overload the link.
- A tool that's always wrong is still tried, which can take three times as long as downloading.
- A slow machine is noticed late. A long build runs until it's late itself, and on a slow link, the builds that were ordered far ahead can cost up to a quarter more time.
- If a lower `cores` crosses with orders, the server has to guess which builds had started. It can then cancel one that began under a second before, or, over a round trip of more than a second, take a waiting one to be late.

**Files on the server**
- A wanted file whose download fails ends the session, even if it could be built.
- A changed file is only noticed when it's about to be sent, so a chain of changed files can take a plan for each. A chain of 1,000 cost 38 s.

**Connections**
- Each caller has memory set aside to plan the whole catalog, and those that don't fit are told `busy`. For the largest catalog, about 100 callers fit in 24 GiB. That leaves out `part` lines, at 0.5 MB for each GiB resumed, and `want` lines and their answers, at up to 52 MB.
- A workstation may send a `want` for every file before it reads an answer. But sending 100,000 `stat` lines that way gets the connection reset.
- A live workstation can be dropped as `silent` if a tunnel buffers over a minute of `build` lines ahead of a piece.

**The example**
- A wanted file that's a symbolic link to another wanted file can be wrong after `done`.
- Files in a linked subfolder are downloaded on every run, and can't be put in place if it's on another drive.
- Files whose names have U+3000, U+200C or U+00AD are downloaded on every run.
- Its `cancel` stops a tool, but not a program that the tool started.

## What's proved and what's tested
`stet prove` checks the proofs, and `stet test --scripts` runs the tests. The rule numbers below are those in NOTES.md.

The proofs are about what the server decides, from a line that has been parsed to the order that follows. They believe the checksums that the server has and is told, they leave out time on the wire, and they don't rule out a panic, which would end that connection. Nothing is proved of the example workstation.

### Proved
**Only verified files are used.** A file is only verified by a matching checksum of a held copy, of an ordered build, or of each of its pieces in turn (rule 5). The workstation is told to put a file in place just when its report verifies that file. A build is only ordered once all of its inputs are verified (rule 1), and `done` is only said once every wanted file is (rule 4).

**A bad build is downloaded instead.** A build that fails or has the wrong checksum is rejected, and only a download can then verify its file. Each later plan downloads that file, if it's wanted or is an input of the plan's builds (rule 2).

**Trouble with a file that you didn't ask for doesn't end your session.** Only a file that you asked for can end it with `damaged` or `unavailable` (part of rule 6). A file that's given up is never verified, sent, ordered or planned again in that session, and any build of it is canceled (rule 7).

**A plan is never estimated to take longer than downloading** (rule 3). Its estimate leaves time for each download, and for each build to wait for its inputs and a free core, unless it's taken to be running on a core that was taken back (rule 1). Nothing is sent or ordered unless the latest plan has it, and a new plan cancels just the ordered builds that it lacks.

**You can ask for more partway.** A `want` of a known file that the server gets to before `done` is answered with `added`, and the file is then wanted like any other, unless it was given up. A verified file stays verified, is in no later plan, and is never ordered to be built (rule 11).

**The server doesn't wait for nothing.** While it counts fewer orders than cores, it orders any planned build whose inputs are verified, unless the speed is 0 or the file was given up (rule 9). It only waits when a piece is to be answered, a new plan is coming or a build is being timed (part of rule 6).

**A build is timed by itself.** Its timer only starts when there are fewer orders ahead of it than cores. From then on, only a `speed` line puts off when it's expected to end (part of rule 10).

**Sending more never gives a silent workstation more time.** It has at least a minute from the first piece, and no deadline when it has no piece to answer (part of rule 8).

### Checked on every call
A piece is only sent if it still has the checksum that it had when the server started (rule 5). A plan from the search is only used if it brings every wanted file, puts each build after its inputs, and is estimated to be no slower than downloading. Otherwise the plan is to download everything.

### Only tested
- Every session ends with all of its files (rule 6). Simulated workstations try that with slow, hung and wrong builds, damaged pieces, old files, reconnections, later requests, and changes of speed and cores.
- Plans are good, though the search needn't find the best one. A plan of a minute or more whose inputs are held ends within a tenth over its estimate, apart from the limits above. The time allowed for each build, the order of the work, ties and the sparing of builds after a `want` are tested too.
- A silent workstation is dropped after its minute, and no sooner (rule 8).
- The server counts only the builds in progress as orders (rule 9). A build is never late for time that it spent waiting for a core, within the limit above on lowering `cores`, and one that starts before it can be timed isn't slowed by the others (rule 10).
- The fifth damaged arrival is the one that gives a file up, and a `want` for a file that was given up gets the right error. No more of a file is sent under the plan that verified it (rule 11).
- The server reads the recipes, takes the checksums, and parses and words each line correctly. It acts on every line, and sends every order and answer, in order.
- The example only changes the files that were asked for (rule 12), and no other run or leftover tool spoils a file that it has put in place (rule 13).
- A plan fits in its connection's memory, and the built server copes with 100,000 files, 200 callers and a file of 4 GiB. A catalog of 1 TiB has only been tried by hand, and took 11 minutes to start.

## How it's built
These are the modules in src/:
- recipes, catalog and pieces read what's published.
- planner chooses a plan. It adjusts the price of processor time until the link and the cores finish together, and pricing finds the builds that pay at each price. schedule orders the work and estimates its time, with timetable. For several cores, spreading starts long builds early, and trimming takes out those that are too long.
- session follows one workstation, with no input or output. Its part replanning deals with the planner, and its part progress says why it can't stall. inventory knows which files are verified or given up, link tracks the downloads, and processor tracks the builds.
- processor joins backlog, which chooses the next build, jobs, which holds those that were ordered, and timing, which times them with timer and pace. Its part lookahead decides how many to order ahead.
- messages and talk put a session on a socket, and inbox holds what the workstation has sent and times its silence.

A module's own tests are beside it. The others have a file for each subject:
- src/simulation/ runs whole sessions against a simulated workstation, which checks each order against what's on its drive.
- src/scenes/ runs the whole server, with real bytes, on a simulated network, disk and clock.
- test/ has scripts that run the built server and the example.
- slow/ times plans and silence on real sockets. Run those by hand, as in `stet build && slow/clock.py tmp/main`.
